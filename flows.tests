import random

// Adds up cycles that share their flows, so each node's balance is whole, though no flow need be.
fn random_flows(edit rng: random.Rng, node_count: Size) -> List<Flow> {
  var amounts = Map<(Size, Size), i128>()
  for _ in 0..rng.below(12) {
    nodes = List.filled_by(rng.between(1, 6), _ => rng.below(node_count))
    sent = rng.below(unit >> rng.below(8))
    for at, node in nodes {
      next = nodes[(at + 1) % nodes.size]
      (ends, change) = if rng.chance(0.5) { ((node, next), sent) } else { ((next, node), -sent) }
      amounts.get_or_insert((ends.0, ends.1), i128(100) * unit) += change
    }
  }

  amounts.map(((from, to), amount) => Flow { from, to, amount })
}

test "each flow is rounded down or up, and no node gains or loses" (seed: u64) {
  var rng = random.new(seed)
  node_count = rng.between(1, 8)
  flows = random_flows(edit rng, node_count)
  var gains = List.filled(node_count, i128(0))
  for at, rounded in round_flows(flows, node_count) {
    change = i128(rounded) * unit - flows[at].amount

    // One that's nearly whole isn't rounded the long way.
    expect (unit - change.abs()) * (flows.size + 1) > unit
    gains[flows[at].from] -= change
    gains[flows[at].to] += change
  }

  expect gains.all(gain => gain == 0)
}

test "a unit that's divided into many specks still arrives" {
  specks = List.filled(1024, Flow { from: 0, to: 1, amount: unit / 1024 })
  expect round_flows(specks, 2).sum() == 1
}

test "small flows are rounded up about as often as they're due, wherever they're listed" {
  small = each(0, 1)
  flows = List.filled_by(1600, at => Flow {
    from: at / 2,
    to: 800,
    amount: unit / 8 * if at % 2 == small { 1 } else { 7 },
  })

  expect 70 <= round_flows(flows, 801).chunks(2).map(pair => pair[small]).sum() <= 130
}

test "flows that are nearly whole become whole, though together they're most of a unit off" {
  var rng = random.new(each(0..50))
  nearly_five = List.filled_by(8, _ => {
    i128(5) * unit + rng.between(unit / 11, unit / 10) * if rng.chance(0.5) { 1 } else { -1 }
  })

  amounts = nearly_five + [i128(47) * unit - nearly_five.sum()]
  flows = amounts.map(amount => Flow { from: 0, to: 1, amount })
  expect round_flows(flows, 2) == [5, 5, 5, 5, 5, 5, 5, 5, 7]
}
