Shared supply of finishing
        100%  machining
         40%  outside joinery, after 60 days

Walls that leak smoke
         20%  fire wall

Sprinklers failed
    10101000  timber store, machine shop, paint shop
     4140000  warehouse
     3290000  assembly
  The worst fire's items
      400000  timber store, building
      600000  timber store, contents
     1500000  machine shop, building
     2200000  machine shop, contents
      700000  paint shop, building
      900000  paint shop, contents
       60000  assembly, not burned, contents spoiled by smoke
     1440000  machining, stopped 240 days
      864000  finishing, held back 240 days by machining
                180 days with 100% lost
                 60 days with 60% lost
     1055000  assembling, held back 235 days by finishing
                175 days with 100% lost
                 60 days with 60% lost
      382000  dispatch, held back 215 days by assembling
                155 days with 100% lost
                 60 days with 60% lost
  Its loss if one of these were made safe
     7913000  paint shop partition, needs 240 minutes
     9101000  timber store to machine shop, 12.0 m, needs 20.0 m
  Its loss if one of these failed
    12176000  fire wall, needs 240 minutes

Sprinklers working
     9101000  machine shop, paint shop
     4140000  warehouse
     3290000  assembly
     1000000  timber store
  The worst fire's items
     1500000  machine shop, building
     2200000  machine shop, contents
      700000  paint shop, building
      900000  paint shop, contents
       60000  assembly, not burned, contents spoiled by smoke
     1440000  machining, stopped 240 days
      864000  finishing, held back 240 days by machining
                180 days with 100% lost
                 60 days with 60% lost
     1055000  assembling, held back 235 days by finishing
                175 days with 100% lost
                 60 days with 60% lost
      382000  dispatch, held back 215 days by assembling
                155 days with 100% lost
                 60 days with 60% lost
  Its loss if one of these were made safe
     6913000  paint shop partition, needs 120 minutes
  Its loss if one of these failed
    11176000  fire wall, needs 120 minutes
    10101000  timber store to machine shop, 12.0 m, needs 10.0 m
