import ./plane { Point }

type Step = Int where 0 <= it <= 12
type Corners = (Step, Step, Step, Step)

fn box_of(corners: Corners) -> Bounds {
  (x1, y1, x2, y2) = corners
  Bounds.around([Point { x: F64(x1), y: F64(y1) }, Point { x: F64(x2), y: F64(y2) }])
}

test "a search finds each box that meets the window, once" (all: List<Corners>, around: Corners) {
  boxes = all.map(box_of)
  window = box_of(around)
  var found = List<Int>(), expected = List<Int>()
  BoxTree(boxes).each_near(window, item => found.push(item))
  for item, bounds in boxes {
    if bounds.meets(window) { expected.push(item) }
  }

  expect found.sorted() == expected
}
