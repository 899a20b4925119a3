// Groups targets into regions, such as towns and then counties. A level has a label for each
// target, and the targets that share one are a region.

pub data Region<Label> {
  label: Label,
  // It's none if none of the region's targets has data.
  total: Int?,
}

// Why levels of regions were refused. Levels and targets are numbered from 0.
pub type LevelError =
  | wrong_size(Size)
  // The level that has a divided region, and then the first target whose next label differs from
  // that of an earlier target in its region.
  | not_nested(Size, Size)

LevelError is Shown {
  fn text(self) -> Text {
    match self {
      :wrong_size(level) => "level {level} doesn't have one label for each target"
      :not_nested(level, target) =>
        "the region of target {target} at level {level} is divided at the next level"
    }
  }
}

pub fn check_levels<Label: Key + Copy>(levels: [List<Label>], target_count: Size) fails LevelError {
  claim succeeds == are_sound_levels(levels, target_count)

  if levels.find_where(labels => labels.size != target_count) is some(level) {
    fail :wrong_size(level)
  }

  for next in 1..levels.size {
    if first_stray(levels[next - 1], levels[next]) is some(target) {
      fail :not_nested(next - 1, target)
    }
  }
}

// True if each level has a label for each target, and two that share a region share the next too.
pub spec fn are_sound_levels<Label: Key + Copy>(levels: [List<Label>], target_count: Int) -> Bool {
  levels.all(labels => labels.size == target_count) and every next in 1..levels.size {
    every target in 0..target_count { not is_stray(target, levels[next - 1], levels[next]) }
  }
}

// True if a target's next label differs from that of an earlier one in its region.
spec fn is_stray<Label: Key + Copy>(target: Int, labels: [Label], next_labels: [Label]) -> Bool {
  any earlier in 0..target {
    labels.get(earlier) == labels.get(target)
      and next_labels.get(earlier) != next_labels.get(target)
  }
}

fn first_stray<Label: Key + Copy>(labels: [Label], next_labels: [Label]) -> Size? {
  proved require labels.size == next_labels.size
  claim every target in 0..(result else labels.size) { not is_stray(target, labels, next_labels) }
  claim if result is some(target) {
    target < labels.size and is_stray(target, labels, next_labels)
  }

  var first_targets = Map<Label, Size>()
  for target, label in labels {
    invariant every region, first in first_targets { first < target and labels[first] == region }
    invariant every earlier in 0..target {
      first_targets.get(labels[earlier]) is some(first)
        and next_labels[first] == next_labels[earlier]
    }

    first = first_targets.get_or_insert(label, target)
    if next_labels[target] != next_labels[first] { return target }
  }

  none
}

// Lists a level's regions in the order of their first targets, given each target's total.
pub fn add_up_regions<Label: Key + Copy>(labels: [Label], totals: [Int?]) -> List<Region<Label>> {
  require labels.size == totals.size
  claim are_regions_of(result, labels, totals)

  var sums = Map<Label, Int?>()
  for target, label in labels {
    invariant every region: Label { sums.has(region) == labels[..target].has(region) }
    invariant every region: Label {
      ((sums.get(region) else none) else 0) == total_in(region, labels, totals, target)
    }

    invariant every region, sum in sums {
      (sum is not none) == any at in 0..target { labels[at] == region and totals[at] is not none }
    }

    edit sum = sums.get_or_insert(label, none)
    if totals[target] is some(total) { sum = (sum else 0) + total }
  }

  sums.map((label, total) => Region { label, total })
}

// True if there's one region for each label. It has the sum of its targets' totals, and has data
// just if one of them does.
pub spec fn are_regions_of<Label: Key + Copy>(
  regions: [Region<Label>],
  labels: [Label],
  totals: [Int?],
) -> Bool {
  labels.size == totals.size
    and labels.all(label => regions.any(region => region.label == label))
    and every place, region in regions {
      labels.has(region.label)
        and regions[..place].all(other => other.label != region.label)
        and (region.total else 0) == total_in(region.label, labels, totals, labels.size)
        and (region.total is not none)
          == any at in 0..labels.size { labels[at] == region.label and totals[at] is not none }
    }
}

// The sum of the totals of a region's targets that come before `end`.
spec fn total_in<Label: Key + Copy>(
  region: Label,
  labels: [Label],
  totals: [Int?],
  end: Int,
) -> Int {
  range_list(0, end).sum(at => {
    if labels.get(at) == region { (totals.get(at) else none) else 0 } else { 0 }
  })
}
