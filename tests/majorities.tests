import rezone { Table, Zone }
import ./shapes { box, boxes_between, is_close, polygon }

type Use = farm | forest | town

fn three_sources() -> List<Zone> { boxes_between([0, 3, 7, 9]) }

test "a category's sources are added together" {
  winner =
    try Table.measure(three_sources(), [box(0, 0, 20, 1)]).majority([Use.farm, :town, :farm])[0]
  expect winner.category == :farm and is_close(winner.share, 5.0 / 9.0)
}

test "the largest category wins, even with less than half" {
  names: List<Text> = ["red", "green", "blue"]
  winner = try Table.measure(three_sources(), [box(0, 0, 9, 1)]).majority(names)[0]
  expect winner.category == "green" and is_close(winner.share, 4.0 / 9.0)
}

test "masked ground has no say in a majority" {
  table = Table.measure(three_sources(), [box(0, 0, 9, 1)], [box(3, 0, 6, 1)])
  expect table.majority([Use.farm, :town, :forest])[0]?.category == :farm
}

test "a target has no majority if it only touches the sources, or is masked" {
  lake = box(1, 0, 2, 1)
  table = Table.measure(three_sources(), [box(0, 1, 9, 2), lake], [lake])
  expect table.majority(["a", "b", "c"]).all(winner => winner is none)
}

test "a tie goes to the earlier source, whatever the rounding" {
  for step in 1..50 {
    far = 0.1 + F64(step) * 0.37
    halves = [
      polygon([(0.1, 0.1), (far, 0.1), (far, 0.8)]),
      polygon([(0.1, 0.1), (far, 0.8), (0.1, 0.8)]),
    ]
    for sources in [halves[..], halves.reversed()[..]] {
      table = Table.measure(sources, [box(0.2, 0.2, far - 0.1, 0.7)])
      expect table.majority([Use.town, :farm])[0]?.category == :town
    }
  }
}

test "there has to be a category for each source" {
  expect Table.measure(three_sources(), []).majority([Use.farm]) fails :wrong_size(1, 3)
}

test "a lead wins just if it's more than rounding could explain" {
  // The lead is a strip's width, as a fraction of the coordinates' size.
  (lead, expected) = each((2e-13, Use.town), (2e-12, Use.farm), (1e-6, Use.farm), (1e-4, Use.farm))
  size = each(1e-6, 1.0, 6.2e6)
  side = size / 100.0
  sources = [box(size - side, 0, size, side), box(size, 0, size + side + lead * size, side)]
  table = Table.measure(sources, [box(0, -size, 2.0 * size, size)])
  winner = try table.majority([Use.town, :farm])[0]
  expect winner.category == expected
  expect is_close(winner.share, (0.01 + lead) / (0.02 + lead))
}

test "masked ground doesn't turn a lead into a tie" {
  sources = [box(0, 0, 1, 1000), box(1, 0, 2.0 + 1e-8, 1000)]
  table = Table.measure(sources, [box(0, 0, 3, 1000)], [box(0, 1, 3, 1000)])
  expect table.majority([Use.town, :farm])[0]?.category == :farm
}

test "a category of many sources is allowed the rounding of them all in a tie" {
  // Each of the 100 fields is too wide by a little less than what counts as touching.
  fields = List.filled_by(100, at => box(F64(900 + at), 0, F64(901 + at) + 8e-11, 1))
  table = Table.measure([box(900, 1, 910, 11)] + fields, [box(0, -1, 2000, 20)])
  uses = [Use.town] + List.filled(100, Use.farm)
  expect table.majority(uses)[0]?.category == :town
}

test "only sources with unmasked ground in the target settle a tie" {
  sources = List.filled_by(5, at => box(F64(at), 0, F64(at + 1), 1))
  table = Table.measure(sources, [box(1, 0, 5, 1)], [box(1, 0, 2.5, 1)])
  expect table.majority([Use.farm, :farm, :forest, :town, :farm])[0]?.category == :town
}
