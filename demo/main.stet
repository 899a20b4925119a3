// Reports two districts' figures by grid square. The squares stop short of the west district's far
// end, the third one is a lake, and the last only touches the east district.

import rezone { Point, Table, Zone }

fn polygon(corners: [(F64, F64)]) -> Zone { Zone.polygon(corners.map(((x, y)) => Point { x, y })) }

fn square(left: F64) -> Zone {
  Zone.rectangle(Point { x: left, y: 0 }, Point { x: left + 2.0, y: 2 })
}

fn main() {
  names = ["West", "East"]
  districts = [
    polygon([(-1, 0), (3, 0), (1, 2), (-1, 2)]),
    polygon([(3, 0), (6, 0), (6, 2), (1, 2)]),
  ]
  squares = [square(0), square(2), square(4), square(6)]
  lake = square(4)

  // Measure once, and then use the table for each figure.
  table = Table.measure(districts, squares, mask: [lake])
  people = table.spread([1003, 501])
  incomes = table.average([30_000, 42_000])
  land_uses = table.majority(["farms", "town"])

  for at, total in people.totals {
    var line = "Square {at}: " + (total.map(count => "{count} people") else "no data")
    if incomes[at] is some(income) { line += ", mean income {income.to_fixed(0)}" }
    if land_uses[at] is some(land_use) { line += ", mostly {land_use.category}" }
    Console.print(line)
  }

  for at, name in names {
    percent = (100.0 * table.rows[at].uncovered_fraction()).to_fixed(0)
    Console.print(
      "{name}: {percent}% is outside the grid, with {people.splits[at].remainder} people"
    )
  }
}
