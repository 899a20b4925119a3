// Spreads whole counts so that their sums are fair too, by rounding all the sources together.
//
// Each number that has to be fair is a flow in one network. Dues flow from the sources to the
// targets, and on through each running total, until they all meet in the grand total.

part of overlaps

// Like `spread`, but each target's total is its due rounded down or up, as each share is. So is the
// sum of the remainders, and each running total over the targets. Changing one source's count can
// move the units of others.
pub fn Table.spread_balanced(self, counts: [Int]) -> Spread fails FigureError {
  @check_size(counts.size)
  check_counts(counts)

  splits = @balance(counts)
  Spread { totals: add_up(splits, @target_count), splits }
}

fn Table.balance(self, counts: [Int]) -> List<Split> {
  // The first nodes are the targets, and the first flows are each source's shares and remainder.
  var network = Network { dues: List.filled(@target_count, i128(0)) }
  outside = network.add_node()
  for source, row in @rows { network.add_source(row, counts[source], outside) }

  targets = List.filled_by(@target_count, target => Size(target))
  _ = network.add_sum(targets + [outside])

  rounded = round_flows(network.flows, network.dues.size)
  var splits = List<Split>(), start = 0
  for row in @rows {
    shares = List.filled_by(row.overlaps.size, at => Share {
      target: row.overlaps[at].target,
      count: rounded[start + at],
    })

    splits.push(Split { shares, remainder: rounded[start + row.overlaps.size] })
    start += row.overlaps.size + 1
  }

  splits
}

// A node's due is all that flows into it.
type Network { dues: List<i128>, flows: List<Flow> = [] }

fn Network.add_node(edit self) -> Size {
  @dues.push(0)
  @dues.size - 1
}

fn Network.send(edit self, from: Size, to: Size, amount: i128) {
  @flows.push(Flow { from, to, amount })
  @dues[to] += amount
}

fn Network.add_source(edit self, row: Row, count: Int, outside: Size) {
  source = @add_node()
  (amount, whole) = (i128(count) * unit, row.total_weight())

  // Taking differences of a running due loses nothing to rounding, and leaves a whole due exact.
  var weight = 0, sent = i128(0)
  for overlap in row.overlaps {
    weight += overlap.weight
    running = amount.mul_div(weight, whole, :floor) else panic("a part is no more than the whole")
    @send(source, overlap.target, running - sent)
    sent = running
  }

  @send(source, outside, amount - sent)
}

// Adds a node for each running total of some nodes, and returns the last.
fn Network.add_sum(edit self, nodes: [Size]) -> Size {
  var total = nodes[0]
  for node in nodes[1..] {
    next = @add_node()
    @send(total, next, @dues[total])
    @send(node, next, @dues[node])
    total = next
  }

  total
}
