Sprinklers failed
    10305000  timber store, machine shop, paint shop
     4140000  warehouse
     3110000  assembly
  The worst fire's items
      400000  timber store, building
      600000  timber store, contents
     1500000  machine shop, building
     2200000  machine shop, contents
      700000  paint shop, building
      900000  paint shop, contents
     1440000  machining, stopped 240 days
      960000  finishing, stopped 240 days by machining
     1175000  assembling, stopped 235 days by finishing
      430000  dispatch, stopped 215 days by assembling
  Its loss if one of these were made safe
     8705000  paint shop partition, needs 240 minutes
     9305000  timber store to machine shop, 12.0 m, needs 20.0 m
  Its loss if one of these failed
    12440000  fire wall, needs 240 minutes

Sprinklers working
     9305000  machine shop, paint shop
     4140000  warehouse
     3110000  assembly
     1000000  timber store
  The worst fire's items
     1500000  machine shop, building
     2200000  machine shop, contents
      700000  paint shop, building
      900000  paint shop, contents
     1440000  machining, stopped 240 days
      960000  finishing, stopped 240 days by machining
     1175000  assembling, stopped 235 days by finishing
      430000  dispatch, stopped 215 days by assembling
  Its loss if one of these were made safe
     7705000  paint shop partition, needs 120 minutes
  Its loss if one of these failed
    11440000  fire wall, needs 120 minutes
    10305000  timber store to machine shop, 12.0 m, needs 10.0 m
