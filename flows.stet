// Rounds all the flows in a network to whole units, so that no node gains or loses by it.
//
// It clears one binary digit of the fractions at a time, from the lowest. Each node's flows add up
// to a whole number, so an even number of them have that digit set, and those flows form cycles.
// Sending the digit's value around a cycle, in either direction, clears it in each of its flows.
// That takes linear time on any network, which a search for augmenting paths doesn't.

import random

// Amounts are in fixed point. The largest Int, times this, still fits an i128.
pub const unit = 1 << 62

pub data Flow { from: Size, to: Size, amount: i128 }

// A flow in a cycle. The sign is 1 if it points the way that the cycle runs, and otherwise -1.
data Step { flow: Size, sign: Int }

// Returns each flow's amount in whole units, rounded down or up. What enters each node, less what
// leaves it, has to be a whole number of units, and stays the same.
//
// Among n flows, one that's within 1 / (n + 1) of a whole number becomes that number.
pub fn round_flows(flows: [Flow], node_count: Size) -> List<Int> {
  var fractions = flows.map(flow => Int(flow.amount % unit))
  pulls = fractions.map(fraction => pull_on(fraction, unit / (flows.size + 1)))

  // A fixed rule for a free choice would favor the same kind of flow all over the network.
  var rng = random.new(0)

  // Most of the time goes on waiting for these lists, so their items are small.
  ends = flows.map(flow => [u32(flow.from), u32(flow.to)])
  var partners = List.filled(2 * flows.size, u32(0)), cycle = List<Step>()
  var digit = 1
  while digit < unit {
    pair_ends(ends, node_count, edit partners, at => (fractions[at] & digit) != 0)
    for first in 0..flows.size {
      if (fractions[first] & digit) == 0 { continue }
      trace_cycle(first, partners, edit cycle)

      // Together, the pulled flows start less than one unit from their whole numbers, and this
      // never takes them further. They end a whole number of units away, which can only be 0.
      pull = cycle.sum(step => step.sign * pulls[step.flow])
      is_forward = if pull == 0 { rng.chance(0.5) } else { pull > 0 }
      sent = if is_forward { digit } else { -digit }
      for step in cycle { fractions[step.flow] += step.sign * sent }
    }

    digit *= 2
  }

  List.filled_by(flows.size, at => Int(flows[at].amount / unit) + fractions[at] / unit)
}

// It's -1 if a fraction has to be rounded down, 1 if up, and 0 if either will do.
fn pull_on(fraction: Int, reach: Int) -> i8 {
  if fraction <= reach { -1 } else if unit - fraction <= reach { 1 } else { 0 }
}

// Gives each end of a chosen flow a partner, which is another such end at the same node. Flow k
// starts at end 2k and finishes at end 2k + 1.
fn pair_ends(ends: [[u32; 2]], node_count: Size, edit partners: [u32], is_chosen: fn(Int) -> Bool) {
  var waiting = List<u32?>.filled(node_count, none)
  for at, nodes in ends {
    if not is_chosen(at) { continue }
    for side, node in nodes {
      end = u32(2 * at + side)
      if waiting[node].take() is some(other) {
        partners[end] = other
        partners[other] = end
      } else {
        waiting[node] = end
      }
    }
  }

  if waiting.any(end => end is not none) { panic("each node's flows add up to a whole number") }
}

fn trace_cycle(first: Size, partners: [u32], edit cycle: List<Step>) {
  cycle.clear()
  var end: Int = 2 * first
  loop {
    cycle.push(Step { flow: end / 2, sign: if end % 2 == 0 { 1 } else { -1 } })
    end = partners[end ^ 1]
    if end == 2 * first { return }
  }
}
