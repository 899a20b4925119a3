import rezone { Table, Zone }
import ./shapes { box, is_close, polygon }

type Use = farm | forest | town

fn strips() -> List<Zone> { [box(0, 0, 3, 1), box(3, 0, 7, 1), box(7, 0, 9, 1)] }

test "a category's sources are added together" {
  winner = try Table.measure(strips(), [box(0, 0, 20, 1)]).majority([Use.farm, :town, :farm])[0]
  expect winner.category == :farm and is_close(winner.share, 5.0 / 9.0)
}

test "the largest category wins, even with less than half" {
  names: List<Text> = ["red", "green", "blue"]
  winner = try Table.measure(strips(), [box(0, 0, 9, 1)]).majority(names)[0]
  expect winner.category == "green" and is_close(winner.share, 4.0 / 9.0)
}

test "masked ground has no say in a majority" {
  table = Table.measure(strips(), [box(0, 0, 9, 1)], [box(3, 0, 6, 1)])
  expect table.majority([Use.farm, :town, :forest])[0]?.category == :farm
}

test "a target has no majority if it only touches the sources, or is masked" {
  lake = box(1, 0, 2, 1)
  table = Table.measure(strips(), [box(0, 1, 9, 2), lake], [lake])
  expect table.majority(["a", "b", "c"]).all(winner => winner is none)
}

test "a tie goes to the earlier source, whatever the rounding" {
  for step in 1..50 {
    far = 0.1 + F64(step) * 0.37
    halves = [
      polygon([(0.1, 0.1), (far, 0.1), (far, 0.8)]),
      polygon([(0.1, 0.1), (far, 0.8), (0.1, 0.8)]),
    ]
    for sources in [halves[..], halves.reversed()[..]] {
      table = Table.measure(sources, [box(0.2, 0.2, far - 0.1, 0.7)])
      expect table.majority([Use.town, :farm])[0]?.category == :town
    }
  }
}

test "there has to be a category for each source" {
  expect Table.measure(strips(), []).majority([Use.farm]) fails :wrong_size(1, 3)
}
