// The outlines that a tile can have. Each is convex, with a bottom edge from (0, 0) to (1, 0).
import ./geometry { Point }
import ./real { Real }

pub type Tile = square | hexagon

pub data Corner { place: Text, point: Point }

// The corners go counterclockwise, so the tile is to the left of each edge.
pub fn Tile.corners(self) -> List<Corner> {
  match self {
    :square => [
      Corner { place: "bottom left", point: Point(0, 0) },
      Corner { place: "bottom right", point: Point(1, 0) },
      Corner { place: "top right", point: Point(1, 1) },
      Corner { place: "top left", point: Point(0, 1) },
    ]
    :hexagon => {
      top = Real(3).sqrt()
      middle = top.over(Real(2))
      [
        Corner { place: "bottom left", point: Point(0, 0) },
        Corner { place: "bottom right", point: Point(1, 0) },
        Corner { place: "rightmost", point: Point { x: Real.ratio(3, 2), y: middle } },
        Corner { place: "top right", point: Point { x: Real(1), y: top } },
        Corner { place: "top left", point: Point { x: Real(0), y: top } },
        Corner { place: "leftmost", point: Point { x: Real.ratio(-1, 2), y: middle } },
      ]
    }
  }
}
