// What the benchmarks share.

import rezone { Point, Zone }

pub data WrongAnswer { map: Text }

// A grid with this many squares along each side, row by row. `place` is given a corner's column and
// row, from 0 to `side`.
pub fn grid(side: Int, place: fn(F64, F64) -> Point) -> List<Zone> {
  List.filled_by(side * side, at => {
    (x, y) = (F64(at % side), F64(at / side))
    Zone.polygon([place(x, y), place(x + 1.0, y), place(x + 1.0, y + 1.0), place(x, y + 1.0)])
  })
}
