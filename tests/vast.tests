// Targets and masks that are drawn far past the map, to mean "everything on that side".

import rezone { Table }
import ./shapes { box, polygon }

test "a vast target gets its share, and leaves its neighbor's alone" {
  far = each(1e3, 1e13, 1e100)
  table = Table.measure([box(0, 0, 4, 1)], [box(0, 0, 1, 1), box(1, -far, far, far)])
  expect table.spread([1000]).totals == [250, 750]
}

test "a vast mask hides just the ground that it covers" {
  far = each(1e3, 1e12, 1e100)
  sources = [box(0, 0, 0.4, 1), box(0.4, 0, 2, 1)]
  table = Table.measure(sources, [box(0, 0, 2, 1)], [box(1, -far, far, far)])
  expect table.spread([10, 20]).totals == [30]
  expect table.majority(["narrow", "wide"])[0]?.category == "wide"
}

test "a vast, slanted border cuts a source where it's drawn" {
  far = each(1e3, 1e11, 1e100)
  northwest = polygon([(-far, -far), (far, far), (-far, far)])
  table = Table.measure([box(0.3, 0, 1.3, 1)], [northwest])
  expect table.spread([1_000_000_000]).totals == [245_000_000]
}
