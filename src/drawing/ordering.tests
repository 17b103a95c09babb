import random
import ../records
import ../samples

test "risers follow their header, however they're listed" {
  building = records.parse("""
    floor 0
      supply S
      junction C0 A0 D0 B0
    floor 1
      apartment A B C D
    pipe S A0 B0 C0 D0
    pipe A0 A
    pipe B0 B
    pipe C0 C
    pipe D0 D
    """)
  work = arrange(risers.identify(building))
  expect work.risers.map(riser => building.parts[riser.stops[0]].name) == ["A0", "B0", "C0", "D0"]
}

test "cross-connected risers are put side by side, though the header has to go round" {
  building = records.parse("""
    floor 0
      supply S
      junction A0 B0 C0
    floor 1
      junction A1 C1
    floor 2
      apartment A B C
    pipe S A0 B0 C0
    pipe A0 A1 A
    pipe B0 B
    pipe C0 C1 C
    pipe A1 C1
    """)
  work = arrange(risers.identify(building))
  expect building.parts[work.risers[1].stops[0]].name != "B0"
}

// Stacks of various heights on a header in the basement, with some cross-connections.
fn random_stacks(edit rng: random.Rng, count: Size, cross_connections: Size) -> List<Stack> {
  var stacks = List.filled_by(count, _ => Stack { bottom: 0, top: 3 + rng.below(6) })
  var header: List<Size> = List.filled_by(count, index => index)
  rng.shuffle(edit header)
  for at in 1..count { add_bridge(edit stacks, header[at - 1], header[at], 0) }
  for _ in 0..cross_connections {
    (a, b) = (rng.below(count), rng.below(count))
    if a != b {
      add_bridge(edit stacks, a, b, 1 + rng.below(min(stacks[a].top, stacks[b].top)))
    }
  }

  stacks
}

fn add_bridge(edit stacks: List<Stack>, a: Size, b: Size, level: Size) {
  stacks[a].bridges.push(Bridge { other: b, level })
  stacks[b].bridges.push(Bridge { other: a, level })
}

fn crossings(stacks: [Stack], order: [Size]) -> Int {
  var count = 0
  for left, index in order {
    for bridge in stacks[index].bridges {
      right = order[left..].find(bridge.other) else continue
      count += order[left + 1..left + right].count(
        k => stacks[k].bottom < bridge.level < stacks[k].top
      )
    }
  }

  count
}

test "with six risers, the order nearly always has the fewest crossings possible" {
  var rng = random.new(1), misses = 0
  orders = samples.all_orders(6)
  for _ in 0..200 {
    stacks = random_stacks(edit rng, 6, 6)
    order = best_order(stacks)
    expect order.sorted() == [0, 1, 2, 3, 4, 5]
    fewest = orders.map(other => crossings(stacks, other)).min() else panic("there are orders")
    misses += crossings(stacks, order) - fewest
  }

  // The search can stop at an order that no single move improves, so a rare miss is expected.
  expect misses <= 2
}

test "the cost of a move is the change in the whole cost" (seed: u32) {
  var rng = random.new(seed)
  stacks = random_stacks(edit rng, 5, 5)
  others: List<Size> = [3, 0, 4, 1]
  totals = List.filled_by(5, at => cost(stacks, others[..at] + [2] + others[at..]))
  expect insertion_costs(stacks, others, 2) == totals.map(total => total - totals[0])
}

test "a ring main isn't folded, which would make it cross itself" {
  var stacks = List.filled(4, Stack { bottom: 0, top: 3 })
  for (a, b) in [(0, 1), (1, 3), (3, 2), (2, 0)] { add_bridge(edit stacks, a, b, 0) }
  expect count_interlocks(stacks, [0, 1, 2, 3]) == 1 and count_interlocks(stacks, [0, 1, 3, 2]) == 0
  expect count_interlocks(stacks, best_order(stacks)) == 0
}
