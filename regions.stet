// Groups targets into regions, such as towns and then counties. A level has a label for each
// target, and the targets that share one are a region.

pub data Region<Label> {
  label: Label,
  // It's none if none of the region's targets has data.
  total: Int?,
}

// Why levels of regions were refused. Levels and targets are numbered from 0.
pub type LevelError =
  | wrong_size(Size)
  // The level that has a divided region, and then the first target whose next label differs from
  // that of an earlier target in its region.
  | not_nested(Size, Size)

LevelError is Shown {
  fn text(self) -> Text {
    match self {
      :wrong_size(level) => "level {level} doesn't have one label for each target"
      :not_nested(level, target) =>
        "the region of target {target} at level {level} is divided at the next level"
    }
  }
}

pub fn check_levels<Label: Key + Copy>(levels: [List<Label>], target_count: Size) fails LevelError {
  if levels.find_where(labels => labels.size != target_count) is some(level) {
    fail :wrong_size(level)
  }

  for next in 1..levels.size {
    if first_stray(levels[next - 1], levels[next]) is some(target) {
      fail :not_nested(next - 1, target)
    }
  }
}

// Finds the first target whose next label differs from that of an earlier one in its region.
fn first_stray<Label: Key + Copy>(labels: [Label], next_labels: [Label]) -> Size? {
  var first_targets = Map<Label, Size>()
  for target, label in labels {
    first = first_targets.get_or_insert(label, target)
    if next_labels[target] != next_labels[first] { return target }
  }

  none
}

// Lists a level's regions in the order of their first targets, given each target's total.
pub fn add_up_regions<Label: Key + Copy>(labels: [Label], totals: [Int?]) -> List<Region<Label>> {
  var sums = Map<Label, Int?>()
  for target, label in labels {
    edit sum = sums.get_or_insert(label, none)
    if totals[target] is some(total) { sum = (sum else 0) + total }
  }

  sums.map((label, total) => Region { label, total })
}
