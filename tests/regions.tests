import rezone { FigureError, LevelError, Region, Table }
import ./shapes { box, unit_squares }

test "each region gets its due, wherever its targets are in the list" {
  table = Table.measure([box(0, 0, 50, 50)], unit_squares(50, 50))
  columns = List.filled_by(2500, at => at % 50)
  spread = table.spread_balanced_by([300], [columns])
  expect spread.totals.all(total => total == 0 or total == 1)
  expect spread.regions == [List.filled_by(50, column => Region { label: Int(column), total: 6 })]
}

test "every level's regions are fair, and are listed in the order of their first targets" {
  table = Table.measure([box(0, 0, 8, 1)], unit_squares(8, 1))
  spread = table.spread_balanced_by(
    [2],
    [["d", "b", "c", "a", "d", "b", "c", "a"], ["S", "N", "S", "N", "S", "N", "S", "N"]],
  )
  expect spread.regions[1] == [Region { label: "S", total: 1 }, Region { label: "N", total: 1 }]
  expect spread.regions[0].map(town => town.label) == ["d", "b", "c", "a"]
  totals = spread.regions[0].filter_map(town => town.total)
  expect [totals[0], totals[2]].sorted() == [0, 1] and [totals[1], totals[3]].sorted() == [0, 1]
}

test "a region has no data just when none of its targets has any" {
  targets = [box(0, 0, 1, 2), box(1, 0, 3, 1), box(1, 0, 3, 1), box(4, 0, 5, 1)]
  table = Table.measure([box(0, 0, 4, 1), box(0, 1, 1, 2)], targets, [box(0, 0, 1, 2)])
  (masked, twins) = (Region { label: "P", total: 0 }, Region { label: "Q", total: 4 })

  spread = table.spread_balanced_by([6, 5], [["P", "Q", "Q", "R"]])
  expect spread.totals == [0, 2, 2, none]
  expect spread.splits.map(split => split.remainder) == [2, 5]
  expect spread.regions == [[masked, twins, Region { label: "R", total: none }]]
  expect table.spread_balanced_by([6, 5], [["P", "Q", "Q", "Q"]]).regions == [[masked, twins]]
}

test "with no sources, a region is listed with no data" {
  spread = Table.measure([], unit_squares(2, 1)).spread_balanced_by([], [["P", "P"]])
  expect spread.regions == [[Region { label: "P", total: none }]]
}

test "with no targets, each level is listed with no regions" {
  levels: List<List<Text>> = [[], []]
  spread = Table.measure([box(0, 0, 1, 1)], []).spread_balanced_by([7], levels)
  expect spread.regions.map(level => level.size) == [0, 0] and spread.splits[0].remainder == 7
}

type Place = town(Int) | county(Text)

test "a variant lets levels have different kinds of label" {
  table = Table.measure([box(0, 0, 2, 1)], unit_squares(2, 1))
  levels: List<List<Place>> = [[:town(7), :town(3)], [:county("Kent"), :county("Kent")]]
  expect table.spread_balanced_by([4], levels).regions == [
    [Region { label: :town(7), total: 2 }, Region { label: :town(3), total: 2 }],
    [Region { label: :county("Kent"), total: 4 }],
  ]
}

test "counts are refused first, then a level's size, and then levels that don't nest" {
  table = Table.measure([box(0, 0, 3, 1)], unit_squares(3, 1))
  divided: List<List<Text>> = [["a", "a", "b"], ["N", "S", "S"]]
  short: List<List<Text>> = [["a", "a", "b"], ["N", "S"]]
  expect table.spread_balanced_by([1], divided) fails LevelError.not_nested(0, 1)
  expect table.spread_balanced_by([1], short) fails LevelError.wrong_size(1)
  expect table.spread_balanced_by([1], divided + short + short) fails LevelError.wrong_size(3)
  expect table.spread_balanced_by([1], [[1, 2, 3, 4]]) fails LevelError.wrong_size(0)

  levels = each(divided, short)
  expect table.spread_balanced_by([-1], levels) fails FigureError.negative_count(0)
  expect table.spread_balanced_by([1, 1], levels) fails FigureError.wrong_size(2, 1)
}

test "a refusal names the lowest divided level, and the first stray target of any of its regions" {
  table = Table.measure([box(0, 0, 5, 1)], unit_squares(5, 1))
  levels: List<List<Int>> = [[0, 1, 2, 3, 4], [0, 1, 2, 1, 0], [0, 0, 0, 1, 1], [0, 1, 2, 3, 4]]
  expect table.spread_balanced_by([1], levels) fails LevelError.not_nested(1, 3)
}

test "a refusal says what's wrong with the levels" {
  expect "{LevelError.wrong_size(2)}" == "level 2 doesn't have one label for each target"
  expect "{LevelError.not_nested(0, 5)}"
    == "the region of target 5 at level 0 is divided at the next level"
}
