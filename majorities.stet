// Picks a category, such as a land use or a party, for each target.

part of overlaps

pub data Majority<Category> {
  category: Category,
  // Its fraction of the target's unmasked ground in the sources. With three or more categories,
  // that may be under a half.
  share: F64,
}

// Each target gets the category that has the most of its unmasked ground. Of those that tie, it's
// the one whose source comes first. It gets none if it has no unmasked ground in any source.
pub fn Table.majority<Category: Key + Copy>(
  self,
  categories: [Category],
) -> List<Majority<Category>?> fails FigureError {
  claim succeeds == (categories.size == @rows.size)
  claim if succeeds {
    result.size == @target_count and every target, winner in result {
      (winner is not none) == @rows.any(row => row.reaches(target))
    }
  }

  // The winner is the category of a source that has unmasked ground in the target.
  claim if succeeds {
    every target, majority in result {
      if majority is some(winner) {
        any source, row in @rows {
          row.reaches(target) and categories[source] == winner.category
        }
      }
    }
  }

  // No category has more of the target's ground than the winner, but for rounding.
  claim if succeeds {
    every target, majority in result {
      if majority is some(winner) {
        is_leader(winner.category, ground_of(@rows, target), categories)
      }
    }
  }

  @check_size(categories.size)
  @columns().map(column => pick_majority(column, categories))
}

fn pick_majority<Category: Key + Copy>(
  column: [Contribution],
  categories: [Category],
) -> Majority<Category>? {
  proved require every entry in column { entry.source < categories.size and entry.area.value > 0.0 }
  claim (result is none) == column.is_empty()
  claim if result is some(winner) {
    column.any(entry => categories[entry.source] == winner.category)
  }

  claim if result is some(winner) { is_leader(winner.category, column, categories) }

  var areas = Map<Category, Area>()
  for done, entry in column {
    invariant areas.is_empty() == (done == 0)
    invariant every category, area in areas {
      area.value > 0.0 and column.any(other => categories[other.source] == category)
    }

    invariant every category: Category {
      identical(areas.get(category) else Area {}, held_by(category, column[..done], categories))
    }

    areas.get_or_insert(categories[entry.source], Area {}).add(entry.area)
  }

  // Areas that differ only by rounding tie, or the winner would depend on how they were clipped.
  largest = try areas.values().max_by(area => area.value)
  whole = areas.values().sum(area => area.value)
  for category, area in areas {
    if area.is_same(largest) { return Majority { category, share: area.value / whole } }
  }

  panic("the largest area is the same as itself")
}

// How much of the ground is in sources of this category.
spec fn held_by<Category: Key + Copy>(
  category: Category,
  ground: [Contribution],
  categories: [Category],
) -> Area {
  last = ground.last() else return Area {}
  before = held_by(category, ground[..ground.size - 1], categories)
  if categories.get(last.source) != category { return before }
  Area { value: before.value + last.area.value, margin: before.margin + last.area.margin }
}

// True if a category holds the most ground, or is short of one that does by no more than their
// margins.
spec fn is_leader<Category: Key + Copy>(
  category: Category,
  ground: [Contribution],
  categories: [Category],
) -> Bool {
  own = held_by(category, ground, categories)
  any top: Category {
    most = held_by(top, ground, categories)
    (own.value - most.value).abs() <= own.margin + most.margin
      and every other: Category { held_by(other, ground, categories).value <= most.value }
  }
}
