import ./samples { by_hand, cover, daily, hour, rotation }

test "a rotation repeats in both directions, and hands off exactly on time" {
  three = rotation("ann bob cat")
  expect [0, 23, 24, 48, 72].map(at => "{three.person_at(hour(at))}")
    == ["ann", "ann", "bob", "cat", "ann"]
  expect three.person_at(hour(24) - 1us) == "ann"
  expect three.person_at(hour(-1)) == "cat" and three.person_at(hour(-25)) == "bob"
  expect three.next_handoff(hour(0)) == hour(24) and three.next_handoff(hour(-1)) == hour(0)
}

test "the newest override wins, and only in its own role" {
  schedule = daily("ann", "bob", [cover(:primary, "cat", 2, 10), by_hand(:primary, "dan", 4, 6)])
  expect schedule.duty(:primary, hour(1)) == Duty { person: "ann", source: :rotation }
  expect schedule.duty(:primary, hour(2)) == Duty { person: "cat", source: :cover }
  expect schedule.duty(:primary, hour(4)) == Duty { person: "dan", source: :hand }
  expect schedule.duty(:primary, hour(6)).person == "cat"
  expect schedule.duty(:primary, hour(10)).person == "ann"
  expect schedule.duty(:backup, hour(4)).person == "bob"
  expect schedule.without_cover().duty(:primary, hour(2)).person == "ann"
}

test "the next change is the nearest handoff or edge of an override" {
  schedule = daily("ann", "bob", [by_hand(:backup, "dan", 20, 30), cover(:primary, "cat", 2, 10)])
  expect [0, 2, 10, 20, 24, 30].map(at => schedule.next_change(hour(at)))
    == [2, 10, 20, 24, 30, 48].map(at => hour(at))
}

expect daily("cat ann", "bob cat", [by_hand(:primary, "zed", 0, 1)]).team() == ["ann", "bob", "cat"]
