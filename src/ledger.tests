import random
import ./samples { by_hand, cover, hour, hours, quiet }

test "cover counts in both roles, before and after, but not if it's hidden or entered by hand" {
  overrides = [
    cover(:primary, "cat", -10, 0),
    cover(:primary, "cat", -5, 0),
    by_hand(:primary, "cat", -8, -6),
    cover(:backup, "cat", 100, 104),
  ]
  ledger = around(quiet(copy overrides), hours(24, 72), Cap { limit: 24h })
  expect ledger.reach("cat", hours(24, 72)) == hour(36)
  expect ledger.reach("ann", hours(24, 72)) == hour(48)
}

test "room comes back as old cover slides out of the 168 hours" {
  ledger = around(quiet([cover(:primary, "cat", 0, 24)]), hours(0, 400), Cap { limit: 24h })
  expect ledger.first_room(["cat"], hours(24, 400)) == hour(168)
  expect ledger.reach("cat", hours(168, 400)) == hour(192)
}

test "someone at the cap has room for time that they already hold" {
  ledger = around(quiet([cover(:backup, "cat", 24, 48)]), hours(0, 72), Cap { limit: 24h })
  expect ledger.first_room(["cat"], hours(0, 72)) == hour(24)
  expect ledger.reach("cat", hours(24, 72)) == hour(48)
}

test "a cap of 168 hours holds nobody back" {
  ledger = around(quiet([cover(:primary, "cat", -200, 0)]), hours(0, 400), Cap { limit: 168h })
  expect ledger.reach("cat", hours(0, 400)) == hour(400)
}

test "the cap is exact, but less than a minute isn't offered" {
  var ledger = Ledger.new(Cap { limit: 1h })
  ledger.add("cat", Span { start: hour(0) + 61s, end: hour(1) })
  expect ledger.reach("cat", hours(2, 3)) == hour(2) + 61s
  ledger.add("cat", Span { start: hour(0) + 59s, end: hour(1) })
  expect ledger.reach("cat", hours(2, 3)) == hour(2)
  expect ledger.first_room(["cat"], hours(2, 400)) == hour(168)
}

// ## Against a model that goes minute by minute

fn minute(at: Int) -> Moment { hour(0) + 1m * at }

fn minutes(start: Int, end: Int) -> Span { Span { start: minute(start), end: minute(end) } }

// Whether covering from `start` up to `end` too would put any of that in a period that's over.
fn passes_cap(held: [Bool], cap: Cap, start: Int, end: Int) -> Bool {
  period = cap.period / 1m
  for first in start - period + 1..end {
    var total = 0s
    for at, is_held in held {
      if first <= at < first + period and (is_held or start <= at < end) { total += 1m }
    }

    if total > cap.limit { return true }
  }

  false
}

test "the ledger agrees with trying every period" (seed: u64) {
  var rng = random.new(seed)
  period = 1 + rng.below(20)
  cap = Cap { limit: 1m * (1 + rng.below(period)), period: 1m * period }
  var ledger = Ledger.new(cap), held = [false; 60]
  for _ in 0..12 {
    (from, length, is_added) = (rng.below(40), 1 + rng.below(6), rng.below(3) > 0)
    changed = minutes(from, from + length)
    if is_added { ledger.add("cat", changed) } else { ledger.remove("cat", changed) }
    for at in from..from + length { held[at] = is_added }
    if is_added {
      expect ledger.is_over("cat", changed) == passes_cap(held, cap, from, from + 1)
    }

    start = rng.below(40)
    end = start + 1 + rng.below(20)
    var reach = start, room = start
    while reach < end and not passes_cap(held, cap, start, reach + 1) { reach += 1 }
    while room < end and passes_cap(held, cap, room, room + 1) { room += 1 }
    expect ledger.reach("cat", minutes(start, end)) == minute(reach)
    expect ledger.first_room(["cat"], minutes(start, end)) == minute(room)
  }
}
