// Spreads whole counts so that their sums are fair too, by rounding all the sources together.
//
// Each number that has to be fair is a flow in one network. Dues flow from the sources to the
// targets, and on through each running total, until they all meet in the grand total.

part of overlaps

pub data RegionalSpread<Label> {
  // These two are as in a Spread.
  totals: List<Int?>,
  splits: List<Split>,
  // Each level's regions, in the order of their first targets.
  regions: List<List<Region<Label>>>,
}

// Like `spread`, but each target's total is its due rounded down or up, as each share is. So is the
// sum of the remainders, and each running total over the targets. Changing one source's count can
// move the units of others.
pub fn Table.spread_balanced(self, counts: [Int]) -> Spread fails FigureError {
  claim succeeds == @can_spread(counts)
  claim if succeeds { @divides_fairly(counts, result.splits) }
  claim if succeeds { @gives_only_to_ground(result.splits) }
  claim if succeeds { @adds_up(counts, result.splits, result.totals) }
  claim if succeeds { @is_fair_to_targets(counts, result.totals) }

  @check_size(counts.size)
  check_counts(counts)

  balanced = @balance(counts, List<List<Int>>())
  Spread { totals: balanced.totals, splits: balanced.splits }
}

// Like `spread_balanced`, but with levels of regions, smallest first. Each level has a label for
// each target, and its regions have to lie within the next level's. Every region's total is its due
// rounded down or up, and the running totals are now those over a region's members, or the map's.
pub fn Table.spread_balanced_by<Label: Key + Copy>(
  self,
  counts: [Int],
  levels: [List<Label>],
) -> RegionalSpread<Label> fails FigureError | LevelError {
  claim succeeds == (@can_spread(counts) and are_sound_levels(levels, @target_count))
  claim if succeeds { @divides_fairly(counts, result.splits) }
  claim if succeeds { @gives_only_to_ground(result.splits) }
  claim if succeeds { @adds_up(counts, result.splits, result.totals) }
  claim if succeeds { @is_fair_to_targets(counts, result.totals) }
  claim if succeeds {
    result.regions.size == levels.size and every level, labels in levels {
      are_regions_of(result.regions[level], labels, result.totals)
        and result.regions[level].all(region => @is_fair_to_region(counts, labels, region))
    }
  }

  @check_size(counts.size)
  check_counts(counts)
  check_levels(levels, @target_count)

  @balance(counts, levels)
}

// The rounding isn't proved, so its answer is checked.
fn Table.balance<Label: Key + Copy>(
  self,
  counts: [Int],
  levels: [List<Label>],
) -> RegionalSpread<Label> {
  proved require @can_spread(counts) and levels.all(labels => labels.size == @target_count)
  claim @adds_up(counts, result.splits, result.totals)

  splits = @round_together(counts, levels)
  for source, split in splits {
    if not split.is_rounding_of(@rows[source], counts[source]) {
      panic("each source's count is divided fairly")
    }
  }

  prove splits.sum(split => split.given()) + splits.sum(split => split.remainder) == counts.sum()
  prove every split in splits { split.remainder >= 0 }
  totals = add_up(splits, @target_count)
  regions = levels.map(labels => add_up_regions(labels, totals))
  spread = RegionalSpread { totals, splits, regions }
  if not @has_fair_totals(spread, counts, levels) { panic("each total is within one of its due") }
  spread
}

// A target or a region.
data Member { first_target: Size, node: Size }

fn Table.round_together<Label: Key + Copy>(
  self,
  counts: [Int],
  levels: [List<Label>],
) -> List<Split> {
  claim result.size == @rows.size

  // The first nodes are the targets, and the first flows are each source's shares and remainder.
  var network = Network { dues: List.filled(@target_count, i128(0)) }
  outside = network.add_node()
  for source, row in @rows { network.add_source(row, counts[source], outside) }

  var members = List.filled_by(@target_count, at => Member { first_target: at, node: at })
  for labels in levels {
    groups = members.group_by(member => labels[member.first_target])
    members = groups.map((_, group) => Member {
      first_target: group[0].first_target,
      node: network.add_sum(group.map(member => member.node)),
    })
  }

  _ = network.add_sum(members.map(member => member.node) + [outside])

  rounded = round_flows(network.flows, network.dues.size)
  var splits = List<Split>(), start = 0
  for row in @rows {
    shares = List.filled_by(row.overlaps.size, at => Share {
      target: row.overlaps[at].target,
      count: rounded[start + at],
    })

    splits.push(Split { shares, remainder: rounded[start + row.overlaps.size] })
    start += row.overlaps.size + 1
  }

  splits
}

// A node's due is all that flows into it.
type Network { dues: List<i128>, flows: List<Flow> = [] }

fn Network.add_node(edit self) -> Size {
  @dues.push(0)
  @dues.size - 1
}

fn Network.send(edit self, from: Size, to: Size, amount: i128) {
  @flows.push(Flow { from, to, amount })
  @dues[to] += amount
}

fn Network.add_source(edit self, row: Row, count: Int, outside: Size) {
  source = @add_node()
  (amount, whole) = (i128(count) * unit, row.total_weight())

  // Taking differences of a running due loses nothing to rounding, and leaves a whole due exact.
  var weight = 0, sent = i128(0)
  for overlap in row.overlaps {
    weight += overlap.weight
    running = amount.mul_div(weight, whole, :floor) else panic("a part is no more than the whole")
    @send(source, overlap.target, running - sent)
    sent = running
  }

  @send(source, outside, amount - sent)
}

// Adds a node for each running total of some nodes, and returns the last.
fn Network.add_sum(edit self, nodes: [Size]) -> Size {
  var total = nodes[0]
  for node in nodes[1..] {
    next = @add_node()
    @send(total, next, @dues[total])
    @send(node, next, @dues[node])
    total = next
  }

  total
}
