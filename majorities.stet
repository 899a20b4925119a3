// Picks a category, such as a land use or a party, for each target.

part of overlaps

pub data Majority<Category> {
  category: Category,
  // Its fraction of the target's unmasked ground in the sources. With three or more categories,
  // that may be under a half.
  share: F64,
}

// Each target gets the category that has the most of its unmasked ground. Of those that tie, it's
// the one whose source comes first. It gets none if it has no unmasked ground in any source.
pub fn Table.majority<Category: Key + Copy>(
  self,
  categories: [Category],
) -> List<Majority<Category>?> fails FigureError {
  claim succeeds == (categories.size == @rows.size)
  claim if succeeds {
    result.size == @target_count and every target, winner in result {
      (winner is not none) == @rows.any(row => row.reaches(target))
    }
  }

  @check_size(categories.size)
  @columns().map(column => pick_majority(column, categories))
}

fn pick_majority<Category: Key + Copy>(
  column: [Contribution],
  categories: [Category],
) -> Majority<Category>? {
  claim (result is none) == column.is_empty()

  var areas = Map<Category, Area>()
  for done, entry in column {
    invariant areas.is_empty() == (done == 0)

    areas.get_or_insert(categories[entry.source], Area {}).add(entry.area)
  }

  // Areas that differ only by rounding tie, or the winner would depend on how they were clipped.
  largest = try areas.values().max_by(area => area.value)
  whole = areas.values().sum(area => area.value)
  for category, area in areas {
    if area.is_same(largest) { return Majority { category, share: area.value / whole } }
  }

  panic("the largest area is the same as itself")
}
