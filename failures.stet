// Prices the larger fire that there would be if a gap or a wall failed to keep fires apart.

import ./blocks { Block, joint_loss }
import ./boundaries { Boundary }
import ./fires { Fires }
import ./survey { Money }

// Each fire is a block. Many walls may part the same two floors, so each answer is kept.
pub type FailurePrices { blocks: List<Block>, known: Map<List<Size>, Money> }

pub fn FailurePrices.of(fires: Fires) -> FailurePrices {
  blocks = List.filled_by(fires.count(), fire => {
    Block.of(fires.index, fires.areas[fire], fires.lost[fire].property)
  })

  FailurePrices { blocks, known: Map() }
}

// The loss if these fires were one.
pub fn FailurePrices.loss_from(edit self, fires: Fires, joined: [Size]) -> Money {
  @known.get_or_insert_by(
    joined.sorted(),
    () => joint_loss(fires.site, fires.index, @blocks, joined),
  )
}

// For each wall, the boundaries at which it keeps two fires apart that the gap alone wouldn't.
pub fn find_held(fires: Fires, boundaries: [Boundary]) -> List<List<read Boundary>> {
  var held_by = List.filled(fires.site.walls.size, List<read Boundary>())
  for boundary in boundaries {
    if boundary.walls.is_empty() or not fires.are_parted_at(boundary) { continue }
    if fires.spare_mm(boundary) >= 0 { continue }

    for wall in boundary.walls {
      // A slab does the same job at room after room, and those repeats would change no finding.
      edit held = held_by[wall]
      if held.last() is some(last) and are_alike(fires, last, boundary) { continue }
      held.push(boundary)
    }
  }

  held_by
}

fn are_alike(fires: Fires, a: Boundary, b: Boundary) -> Bool {
  fires.beside(a) == fires.beside(b) and fires.needed_at(a) == fires.needed_at(b)
}
