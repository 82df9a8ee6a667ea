// Finds the walls that name an area, and what's beyond them, without searching their lists.

import ./survey { Wall }

// One of the two sides of the wall at a position.
pub data Face { wall: Size, is_one_side: Bool }

pub spec fn Face.names(self, walls: [Wall], area: Size) -> Bool {
  walls.get(@wall) is some(wall)
    and if @is_one_side { wall.one_side.has(area) } else { wall.other_side.has(area) }
}

pub spec fn Face.has_beyond(self, walls: [Wall], area: Size) -> Bool {
  walls.get(@wall) is some(wall)
    and if @is_one_side { wall.other_side.has(area) } else { wall.one_side.has(area) }
}

pub fn Face.areas_beyond(self, walls: [Wall]) -> [Size] {
  if @is_one_side { walls[@wall].other_side } else { walls[@wall].one_side }
}

pub type FaceIndex { by_area: Map<Size, List<Face>> }

// Each area has just the faces that name it.
pub spec fn FaceIndex.is_for(self, walls: [Wall]) -> Bool {
  every area: Size {
    every face: Face { @faces_of(area).has(face) == face.names(walls, area) }
  }
}

pub fn FaceIndex.of(walls: [Wall]) -> FaceIndex {
  claim result.is_for(walls)

  var index = FaceIndex { by_area: Map() }
  for at, wall in walls {
    index.add(Face { wall: at, is_one_side: true }, wall.one_side)
    index.add(Face { wall: at, is_one_side: false }, wall.other_side)
  }

  index
}

// A face that names an area twice is still listed once.
fn FaceIndex.add(edit self, face: Face, areas: [Size]) {
  claim every area: Size {
    every other: Face {
      @faces_of(area).has(other)
        == ((old self).faces_of(area).has(other) or (other == face and areas.has(area)))
    }
  }

  for area in areas {
    edit faces = @by_area.get_or_insert(area, [])
    if faces.last() != face { faces.push(face) }
  }
}

pub fn FaceIndex.faces_of(self, area: Size) -> [Face] { @by_area.get(area) else [] }
