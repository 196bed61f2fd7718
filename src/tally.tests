import ./samples { by_hand, cover, daily, hours }

test "cover that's duplicated counts once, and cover that's hidden doesn't count" {
  overrides = [
    cover(:primary, "cat", 0, 10),
    cover(:primary, "cat", 5, 10),
    by_hand(:primary, "dan", 2, 4),
    cover(:backup, "cat", 20, 21),
  ]
  total = within(daily("ann", "bob", copy overrides), hours(0, 48))
  expect total.of("cat") == 9h and total.of("dan") == 0s and total.people() == ["cat"]
}
