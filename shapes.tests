// Outlines of many kinds for generated sites, and a way to measure their gaps that shares neither
// code nor method with the library's.

import ./geometry { Point }

pub type Shape = square | wedge | ell | kiosk | conveyor | hall | horseshoe | ring

// The corners in meters. A hall has room for other areas inside it, and a horseshoe or a ring in
// its yard.
fn Shape.corners(self) -> List<(Int, Int)> {
  match self {
    :square => rectangle(0, 0, 10, 10)
    :wedge => [(0, 0), (17, 3), (5, 11)]
    :ell => [(0, 0), (20, 0), (20, 4), (4, 4), (4, 20), (0, 20)]
    :kiosk => rectangle(4, 4, 6, 6)
    :conveyor => rectangle(-25, 4, 35, 5)
    :hall => rectangle(-22, -22, 32, 32)
    :horseshoe => [
      (-20, -20),
      (30, -20),
      (30, 30),
      (25, 30),
      (25, -15),
      (-15, -15),
      (-15, 30),
      (-20, 30),
    ]
    :ring => {
      outside = rectangle(-25, -25, 35, 35)
      inside = rectangle(-20, -20, 30, 30)
      outside + [outside[0], inside[0]] + inside.reversed()
    }
  }
}

// Convex pieces that cover just the shape's floor.
fn Shape.pieces(self) -> List<List<(Int, Int)>> {
  match self {
    :square | :wedge | :kiosk | :conveyor | :hall => [@corners()]
    :ell => [rectangle(0, 0, 20, 4), rectangle(0, 0, 4, 20)]
    :horseshoe => [
      rectangle(-20, -20, 30, -15),
      rectangle(-20, -20, -15, 30),
      rectangle(25, -20, 30, 30),
    ]
    :ring => [
      rectangle(-25, -25, 35, -20),
      rectangle(-25, 30, 35, 35),
      rectangle(-25, -25, -20, 35),
      rectangle(30, -25, 35, 35),
    ]
  }
}

fn rectangle(left: Int, bottom: Int, right: Int, top: Int) -> List<(Int, Int)> {
  [(left, bottom), (right, bottom), (right, top), (left, top)]
}

// Each angle's cosine and sine, in thousandths.
pub table Angle | cosine: Int | sine: Int {
  upright       | 1_000       | 0
  slight        | 999         | 35
  diagonal      | 707         | 707
  steep         | 280         | 960
  quarter       | 0           | 1_000
  obtuse        | -800        | 600
  reflex        | -500        | -866
}

// A shape, and how it's drawn.
pub data Form {
  shape: Shape = :square,
  angle: Angle = :upright,
  is_mirrored: Bool = false,
  first_corner: u8 = 0,
}

pub data Footprint { outline: List<Point>, pieces: List<List<Point>> }

pub fn Form.placed_at(self, x: Int, y: Int) -> Footprint {
  outline = @place(@shape.corners(), x, y)
  first = @first_corner % outline.size
  Footprint {
    outline: outline[first..] + outline[..first],
    pieces: @shape.pieces().map(piece => @place(piece, x, y)),
  }
}

fn Form.place(self, corners: [(Int, Int)], x: Int, y: Int) -> List<Point> {
  corners.map(corner => {
    (across, up) = if @is_mirrored { (corner.1, corner.0) } else { corner }
    Point {
      x: x + across * @angle.cosine - up * @angle.sine,
      y: y + across * @angle.sine + up * @angle.cosine,
    }
  })
}

pub fn Footprint.gap_mm(self, other: Footprint) -> Int {
  gaps = @pieces.flat_map(a => other.pieces.map(b => max(widest_road(a, b), widest_road(b, a))))
  gaps.min() else panic("each shape has a piece")
}

// The gap between convex pieces is the width of the widest straight road that fits between them.
// That runs along an edge, or square to the line between two corners.
fn widest_road(a: [Point], b: [Point]) -> Int {
  var widest = 0
  for at, corner in a {
    next = a[(at + 1) % a.size]
    widest = max(widest, road_width(a, b, next.y - corner.y, corner.x - next.x))
    widest = max(widest, road_width(a, b, corner.y - next.y, next.x - corner.x))
    for far in b {
      widest = max(widest, road_width(a, b, far.x - corner.x, far.y - corner.y))
    }
  }

  widest
}

// How far all of `b` lies beyond all of `a` in the direction (x, y), rounded down.
fn road_width(a: [Point], b: [Point], x: Int, y: Int) -> Int {
  near = a.map(corner => corner.x * x + corner.y * y).max() else panic("a piece has corners")
  far = b.map(corner => corner.x * x + corner.y * y).min() else panic("a piece has corners")
  if far <= near { return 0 }
  Int(i128(far - near) * (far - near) / (x * x + y * y)).isqrt()
}
