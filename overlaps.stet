// The sparse table of overlaps between sources and targets.

part averages, balanced, counts, fairness, majorities, promises, slivers

import ./flows { Flow, round_flows, unit }
import ./geometry/area { Area }
import ./regions {
  LevelError, Region, add_up_regions, are_regions_of, are_sound_levels, check_levels,
}
import ./survey { Survey, Surveyor }
import ./weights { Whole, full_weight, is_within_one, weight_of }
import ./zone { Zone }

// It keeps no polygons, and can carry any number of figures from the sources to the targets.
pub type Table {
  // One for each source, in the order that they were given.
  pub readonly rows: List<Row>,
  pub readonly target_count: Size,
} where rows.all(row => row.overlaps.all(overlap => overlap.target < target_count))

// Where one source's ground lies.
pub type Row {
  pub readonly area: F64,
  pub readonly masked_area: F64,
  // Only the targets that the source overlaps, in their order.
  pub readonly overlaps: List<Overlap>,
  // The unmasked area that's outside every target.
  pub readonly uncovered_area: F64,
  pub readonly uncovered_weight: Size,
}
  claim @overlaps.sum(overlap => overlap.weight) + @uncovered_weight > 0
  claim if @uncovered_area == 0.0 and @overlaps.any(overlap => overlap.weight > 0) {
    @uncovered_weight == 0
  }

pub type Overlap {
  pub readonly target: Size,
  pub readonly area: F64,
  // Exactly 0 if the mask covers the whole overlap.
  pub readonly unmasked_area: F64,
  // The target is due `weight / row.total_weight()` of the source's count.
  pub readonly weight: Size,
  // How much of the unmasked area could be rounding.
  margin: F64,
} where unmasked_area.is_finite()
  claim if @unmasked_area == 0.0 { @weight == 0 }

// The mask lists places that are known to be empty. They may overlap each other.
pub fn Table.measure(sources: [Zone], targets: [Zone], mask: [Zone] = []) -> Table {
  claim result.rows.size == sources.size and result.target_count == targets.size

  surveyor = Surveyor(targets, mask)
  rows = sources.map(source => Row.of_survey(surveyor.survey(source), source.area()))
  Table { rows, target_count: targets.size }
}

fn Row.of_survey(survey: Survey, area: F64) -> Row {
  uncovered_area = survey.uncovered.real_value()
  unmasked_total = uncovered_area + survey.covers.sum(cover => cover.due_area())
  overlaps = survey.covers.map(cover => Overlap {
    target: cover.target,
    area: cover.area,
    unmasked_area: cover.unmasked.real_value(),
    weight: weight_of(cover.due_area(), unmasked_total),
    margin: cover.unmasked.margin,
  })

  // A source with no unmasked ground has nowhere to put its count, so that's all left over.
  has_takers = overlaps.any(overlap => overlap.weight > 0)
  uncovered_weight = if has_takers {
    weight_of(uncovered_area, unmasked_total)
  } else {
    full_weight
  }

  Row { area, masked_area: survey.masked.real_value(), overlaps, uncovered_area, uncovered_weight }
}

pub fn Row.total_weight(self) -> Int {
  @overlaps.sum(overlap => overlap.weight) + @uncovered_weight
}

// How much of the source's unmasked ground is outside every target, from 0 to 1. It's 1 if the
// source has no such ground, or if all that it had in the targets was dropped as slivers.
pub fn Row.uncovered_fraction(self) -> F64 { F64(@uncovered_weight) / F64(@total_weight()) }

// True if the source has unmasked ground in the target.
spec fn Row.reaches(self, target: Int) -> Bool {
  @overlaps.any(overlap => overlap.target == target and overlap.unmasked_area > 0.0)
}

// The unmasked ground that a target has in one source.
data Contribution { source: Size, area: Area }

// All the unmasked ground that these rows list for a target.
spec fn ground_of(rows: [Row], target: Int) -> [Contribution] {
  require rows.size <= 1 << 48

  row = rows.last() else return []
  ground_of(rows[..rows.size - 1], target) + ground_in(row.overlaps, rows.size - 1, target)
}

spec fn ground_in(overlaps: [Overlap], source: Size, target: Int) -> [Contribution] {
  last = overlaps.last() else return []
  before = ground_in(overlaps[..overlaps.size - 1], source, target)
  if last.target != target or last.unmasked_area <= 0.0 { return before }
  before + [Contribution { source, area: Area { value: last.unmasked_area, margin: last.margin } }]
}

// Lists each target's contributions, in the sources' order.
fn Table.columns(self) -> List<List<Contribution>> {
  claim result.size == @target_count
  claim every target, column in result { identical(column[..], ground_of(@rows, target)) }
  claim every target, column in result {
    column.is_empty() == not @rows.any(row => row.reaches(target))
  }

  claim every target, column in result {
    every entry in column {
      entry.source < @rows.size
        and @rows[entry.source].reaches(target)
        and 0.0 < entry.area.value <= F64.max_value()
    }
  }

  var columns = List.filled(@target_count, List<Contribution>())
  for source, row in @rows {
    for overlap in row.overlaps {
      if overlap.unmasked_area > 0.0 {
        area = Area { value: overlap.unmasked_area, margin: overlap.margin }
        columns[overlap.target].push(Contribution { source, area })
      }
    }
  }

  columns
}

// Why a list of figures, with one for each source, was refused. Sources are numbered from 0.
pub type FigureError =
  | wrong_size(Size, Size)  // The number of figures, and then the number of sources.
  | negative_count(Size)
  | total_too_large
  | not_finite(Size)

FigureError is Shown {
  fn text(self) -> Text {
    match self {
      :wrong_size(figures, sources) =>
        "got {figures.with_noun("figure", "figures")} for {sources.with_noun("source", "sources")}"
      :negative_count(source) => "source {source} has a negative count"
      :total_too_large => "the counts add up to more than an Int can hold"
      :not_finite(source) => "source {source} has a rate that isn't a finite number"
    }
  }
}

fn Table.check_size(self, figure_count: Size) fails FigureError {
  if figure_count != @rows.size { fail :wrong_size(figure_count, @rows.size) }
}
