import ./samples { away, by_hand, cover, daily, hour, hours }

test "slots are cut at handoffs, overrides and leave" {
  schedule = daily("ann bob", "bob ann", [cover(:primary, "cat", 6, 12)])
  slots = survey(schedule, Leave { absences: [away("ann", 6, 30)] }, hours(1, 40))
  expect slots.map(slot => slot.span)
    == [hours(1, 6), hours(6, 12), hours(12, 24), hours(24, 30), hours(30, 40)]
  expect slots[1].away == ["ann"] and slots[4].away.is_empty()
  expect slots[1].current.primary.person == "cat" and slots[1].regular.primary.person == "ann"
}

test "the window runs from this minute to the end of a shift, or of the last cover" {
  now = hour(5) + 59s
  expect window(daily("ann", "bob"), now, 2) == hours(5, 72)
  expect window(daily("ann", "bob", [by_hand(:backup, "cat", 0, 500)]), now, 2) == hours(5, 72)
  expect window(daily("ann", "bob", [cover(:backup, "cat", 400, 500)]), now, 2) == hours(5, 500)
}
