// Teams that long searches of the generated ones turned up. They're written out whole, so that they
// stay the same when a generator changes.
import ../leave { Leave }
import ../ledger { Cap }
import ../samples { away, busy_time, by_hand, cover, hour, naming, quiet, rotation }
import ../schedule { ByRole, Override, Rotation, Schedule }
import ./checks { check_every_stop, check_run }
import ./worlds { World, states }

// Returns a rotation whose first shift begins at the hour `start`.
fn turns(people: Str, shift: Duration, start: Int) -> Rotation {
  Rotation { ..rotation(people, shift), start: hour(start) }
}

fn schedule_of(
  take primary: Rotation,
  take backup: Rotation,
  take overrides: List<Override>,
) -> Schedule {
  Schedule { rotations: ByRole { primary, backup }, overrides }
}

// Ann is primary and Bob is backup throughout, and the `others` have no turns.
fn ann_and_bob(others: Str, take overrides: List<Override>) -> Schedule {
  var schedule = quiet(overrides)
  schedule.rotations.primary.people = rotation("ann {others}").people
  schedule
}

// ## Swaps

// In these, a stand-in only has room because other cover of theirs is about to be removed.
test "room that's left by a swap is used in the same run" {
  check_every_stop(World {
    schedule: schedule_of(turns("cat dan ann", 5h, -4), turns("dan dan", 4h, 2), [
      cover(:primary, "dan", 9, 10),
      cover(:backup, "cat", -1, 8),
      cover(:primary, "ann", 3, 7),
      cover(:backup, "dan", 3, 7),
    ]),
    leave: Leave {
      busy: [busy_time("ann", 5, 8), busy_time("dan", -1, 2), busy_time("ann", 8, 11)],
    },
    rest: 2h,
    cap: Cap { limit: 5h, period: 10h },
  })

  check_every_stop(World {
    schedule: schedule_of(turns("cat cat bob ann", 4h, 2), turns("cat bob bob cat", 7h, 1), [
      by_hand(:primary, "cat", 5, 8),
      cover(:primary, "bob", 9, 10),
      by_hand(:primary, "ann", 1, 9),
      by_hand(:backup, "cat", 5, 10),
      cover(:primary, "bob", 0, 5),
      cover(:primary, "cat", 1, 8),
      cover(:backup, "ann", 1, 8),
    ]),
    leave: Leave {
      busy: [
        busy_time("cat", -1, 7),
        busy_time("ann", 11, 12),
        busy_time("cat", 6, 11),
        busy_time("bob", 8, 12),
      ],
    },
    rest: 3h,
    cap: Cap { limit: 1h, period: 3h },
  })

  check_every_stop(World {
    schedule: schedule_of(turns("bob dan", 5h, 4), turns("eve ann", 3h, 2), [
      cover(:backup, "dan", 2, 7),
      cover(:primary, "bob", 9, 10),
      by_hand(:backup, "ann", -2, 11),
      cover(:backup, "eve", -2, 9),
      cover(:backup, "dan", 10, 11),
      cover(:primary, "ann", 10, 11),
    ]),
    leave: Leave {
      absences: [away("ann", -3, 5), away("bob", 3, 8), away("dan", 11, 12)],
      busy: [
        busy_time("eve", 3, 8),
        busy_time("bob", 9, 12),
        busy_time("bob", -3, 8),
        busy_time("ann", 4, 10),
      ],
    },
    rest: 0h,
    cap: Cap { limit: 4h, period: 8h },
  })

  check_every_stop(World {
    schedule: schedule_of(turns("cat ann bob", 6h, -1), turns("bob dan dan cat", 5h, -1), [
      cover(:backup, "cat", -2, 12),
      cover(:primary, "cat", 0, 7),
      cover(:primary, "bob", 2, 8),
      cover(:primary, "dan", 5, 10),
      cover(:backup, "ann", 5, 10),
    ]),
    leave: Leave {
      absences: [away("bob", 6, 12)],
      busy: [busy_time("ann", 3, 5), busy_time("cat", 10, 12)],
    },
    rest: 2h,
    cap: Cap { limit: 3h, period: 6h },
  })
}

test "a stand-in's room can be used again once the swap is over" {
  check_every_stop(World {
    schedule: schedule_of(turns("bob", 4h, 4), turns("bob ann cat cat", 7h, 3), [
      cover(:primary, "ann", 8, 10),
      cover(:primary, "cat", 0, 8),
      by_hand(:backup, "ann", 5, 7),
    ]),
    leave: Leave {
      absences: [away("cat", 10, 12), away("ann", -3, -1), away("cat", 9, 12), away("cat", 9, 12)],
      busy: [busy_time("bob", 8, 11), busy_time("bob", -2, 9)],
    },
    rest: 0h,
    cap: Cap { limit: 3h, period: 10h },
  })
}

test "one swap doesn't wait for the room of another's stand-in" {
  check_every_stop(World {
    schedule: schedule_of(turns("cat ann bob", 3h, 2), turns("bob", 6h, -2), [
      cover(:primary, "ann", 6, 11),
      cover(:primary, "cat", 8, 10),
      cover(:backup, "bob", 1, 11),
    ]),
    leave: Leave { absences: [away("ann", -4, 5), away("bob", 0, 6), away("bob", 1, 7)] },
    rest: 2h,
    cap: Cap { limit: 2h, period: 8h },
  })
}

test "a swap that adds no hours doesn't wait until its stand-in's room has gone" {
  world = World {
    schedule: schedule_of(turns("bob cat bob dan", 6h, -4), turns("cat bob ann", 7h, -1), [
      cover(:primary, "dan", 23, 26),
      by_hand(:primary, "ann", 54, 83),
      cover(:primary, "dan", 20, 23),
      cover(:backup, "dan", 9, 11),
      cover(:primary, "ann", 26, 30),
      cover(:primary, "dan", 30, 31),
      cover(:primary, "dan", 32, 38),
      cover(:primary, "dan", 44, 50),
      cover(:primary, "cat", 56, 62),
      cover(:backup, "dan", 26, 30),
      cover(:backup, "dan", 31, 32),
      cover(:backup, "cat", 32, 41),
      cover(:backup, "dan", 50, 51),
      by_hand(:backup, "cat", 14, 26),
      cover(:primary, "ann", 12, 13),
      cover(:backup, "bob", 63, 67),
    ]),
    leave: Leave {
      absences: [
        naming("ann", away("dan", 11, 17)),
        naming("cat", away("bob", -2, 31)),
        naming("ann", away("ann", 34, 38)),
        naming("bob", away("bob", 7, 18)),
        naming("ann", away("ann", 0, 2)),
        naming("cat", away("dan", 51, 76)),
        naming("bob", away("cat", 48, 53)),
        naming("cat", away("cat", 7, 14)),
        away("ann", 80, 110),
        naming("cat", away("cat", 43, 47)),
        away("dan", 48, 60),
      ],
      busy: [
        busy_time("bob", 46, 52),
        busy_time("dan", -1, 9),
        busy_time("dan", 59, 92),
        busy_time("bob", 31, 40),
        busy_time("ann", 73, 94),
      ],
    },
    rest: 0h,
    cap: Cap { limit: 4h, period: 16h },
    now: 31,
    end: 104,
  }

  check_run(world, states(world, world.schedule))
}

// ## Room for named cover

test "room goes to named cover even if a first guess didn't free it" {
  check_every_stop(World {
    schedule: ann_and_bob("cat dan eve fay", [
      cover(:primary, "dan", 0, 1),
      cover(:primary, "cat", 6, 7),
      cover(:primary, "fay", 10, 11),
      cover(:backup, "eve", 8, 9),
    ]),
    leave: Leave {
      absences: [
        away("ann", 10, 11),
        naming("eve", away("ann", 6, 7)),
        naming("fay", away("bob", 8, 9)),
        naming("eve", away("ann", 0, 1)),
        naming("fay", away("bob", 5, 6)),
        naming("dan", away("bob", 2, 3)),
      ],
      busy: [busy_time("cat", 6, 7), busy_time("fay", 10, 11)],
    },
    rest: 0h,
    cap: Cap { limit: 1h, period: 9h },
  })
}

test "room goes to named cover even if the guesses go in circles" {
  check_every_stop(World {
    schedule: ann_and_bob("cat dan eve", [
      cover(:primary, "cat", 0, 1),
      cover(:primary, "dan", 9, 10),
      cover(:primary, "eve", 10, 11),
    ]),
    leave: Leave {
      absences: [
        away("ann", 9, 10),
        naming("cat", away("bob", 7, 8)),
        naming("dan", away("ann", 4, 5)),
        naming("dan", away("ann", 10, 11)),
        naming("cat", away("ann", 0, 1)),
        away("bob", 11, 12),
        naming("eve", away("ann", 5, 6)),
      ],
      busy: [busy_time("cat", 0, 1), busy_time("dan", 9, 10), busy_time("eve", 10, 11)],
    },
    rest: 2h,
    cap: Cap { limit: 1h, period: 8h },
  })

  check_every_stop(World {
    schedule: ann_and_bob("cat dan", [cover(:primary, "dan", 2, 5), cover(:primary, "cat", 8, 11)]),
    leave: Leave {
      absences: [
        away("ann", 2, 4),
        naming("dan", away("ann", 8, 11)),
        naming("cat", away("ann", 3, 6)),
        naming("dan", away("ann", 7, 10)),
      ],
      busy: [busy_time("dan", 2, 5), busy_time("cat", 8, 11)],
    },
    rest: 2h,
    cap: Cap { limit: 3h, period: 8h },
  })

  check_every_stop(World {
    schedule: ann_and_bob("cat dan eve", [
      cover(:primary, "cat", 8, 9),
      cover(:backup, "eve", 0, 1),
      cover(:backup, "dan", 9, 10),
    ]),
    leave: Leave {
      absences: [
        naming("eve", away("bob", 0, 1)),
        naming("dan", away("ann", 8, 9)),
        naming("eve", away("bob", 9, 10)),
        naming("cat", away("eve", 0, 1)),
        away("ann", 9, 10),
        naming("cat", away("bob", 4, 5)),
      ],
      busy: [busy_time("dan", 9, 10)],
    },
    rest: 1h,
    cap: Cap { limit: 1h, period: 17h },
  })

  check_every_stop(World {
    schedule: ann_and_bob("cat dan eve", [
      cover(:primary, "eve", 1, 2),
      cover(:primary, "cat", 3, 4),
      cover(:primary, "dan", 10, 11),
    ]),
    leave: Leave {
      absences: [
        naming("eve", away("ann", 10, 11)),
        naming("eve", away("ann", 4, 5)),
        naming("eve", away("ann", 10, 11)),
        away("ann", 3, 4),
        naming("cat", away("ann", 1, 2)),
        naming("dan", away("bob", 4, 5)),
      ],
      busy: [busy_time("eve", 1, 2)],
    },
    rest: 0h,
    cap: Cap { limit: 1h, period: 7h },
  })

  check_every_stop(World {
    schedule: ann_and_bob("cat dan eve fay", [
      cover(:primary, "dan", 3, 4),
      cover(:primary, "eve", 9, 10),
      cover(:primary, "cat", 10, 12),
      cover(:backup, "eve", 7, 8),
      cover(:backup, "fay", 8, 9),
    ]),
    leave: Leave {
      absences: [
        naming("dan", away("bob", 7, 9)),
        naming("cat", away("ann", 3, 4)),
        naming("fay", away("ann", 10, 12)),
        away("ann", 9, 10),
        naming("eve", away("ann", 7, 9)),
        naming("cat", away("ann", 3, 5)),
      ],
      busy: [
        busy_time("dan", 3, 4),
        busy_time("cat", 10, 12),
        busy_time("eve", 7, 8),
        busy_time("fay", 8, 9),
      ],
    },
    rest: 2h,
    cap: Cap { limit: 2h, period: 8h },
  })

  check_every_stop(World {
    schedule: ann_and_bob("cat dan", [
      cover(:primary, "cat", 6, 7),
      cover(:backup, "dan", 0, 2),
      cover(:backup, "cat", 10, 11),
    ]),
    leave: Leave {
      absences: [
        naming("cat", away("ann", 6, 8)),
        naming("cat", away("bob", 0, 2)),
        naming("cat", away("bob", 10, 11)),
        naming("dan", away("bob", 7, 9)),
        away("bob", 8, 10),
      ],
      busy: [busy_time("cat", 10, 11)],
    },
    rest: 1h,
    cap: Cap { limit: 2h, period: 10h },
  })

  check_every_stop(World {
    schedule: ann_and_bob("cat dan eve", [
      cover(:primary, "eve", 4, 5),
      cover(:primary, "cat", 5, 7),
      cover(:primary, "eve", 8, 9),
      cover(:backup, "dan", 1, 3),
    ]),
    leave: Leave {
      absences: [
        naming("eve", away("ann", 4, 6)),
        naming("eve", away("ann", 8, 9)),
        naming("eve", away("ann", 5, 7)),
        naming("cat", away("bob", 1, 3)),
        naming("dan", away("bob", 5, 6)),
        naming("dan", away("ann", 1, 2)),
      ],
      busy: [
        busy_time("eve", 4, 5),
        busy_time("cat", 5, 7),
        busy_time("eve", 8, 9),
        busy_time("dan", 1, 3),
      ],
    },
    rest: 2h,
    cap: Cap { limit: 2h, period: 6h },
  })

  check_every_stop(World {
    schedule: ann_and_bob("cat dan eve", [
      cover(:primary, "eve", 9, 12),
      cover(:backup, "dan", 0, 3),
    ]),
    leave: Leave {
      absences: [
        naming("cat", away("ann", 10, 12)),
        naming("eve", away("ann", 9, 12)),
        naming("cat", away("bob", 0, 3)),
        naming("dan", away("ann", 1, 3)),
        naming("eve", away("bob", 7, 9)),
      ],
      busy: [busy_time("eve", 9, 12), busy_time("dan", 0, 3)],
    },
    rest: 2h,
    cap: Cap { limit: 3h, period: 10h },
  })
}

// ## Trades

test "a trade that canceled cover was in the way of is made in the same run" {
  check_every_stop(World {
    schedule: ann_and_bob("cat dan eve", [
      cover(:primary, "dan", 1, 2),
      cover(:primary, "dan", 5, 6),
      cover(:primary, "eve", 6, 7),
      cover(:primary, "cat", 10, 12),
      cover(:backup, "eve", 11, 12),
    ]),
    leave: Leave {
      absences: [
        naming("cat", away("ann", 1, 2)),
        naming("eve", away("ann", 10, 12)),
        naming("cat", away("ann", 5, 7)),
      ],
      busy: [busy_time("dan", 5, 6)],
    },
    rest: 0h,
    cap: Cap { limit: 2h, period: 14h },
  })

  check_every_stop(World {
    schedule: ann_and_bob("cat dan", [
      cover(:primary, "cat", 2, 3),
      cover(:primary, "dan", 7, 9),
      cover(:backup, "dan", 1, 3),
      cover(:backup, "cat", 5, 6),
    ]),
    leave: Leave {
      absences: [
        naming("cat", away("bob", 1, 2)),
        away("bob", 2, 3),
        naming("cat", away("bob", 5, 6)),
        naming("dan", away("bob", 3, 4)),
      ],
      busy: [busy_time("dan", 7, 9), busy_time("dan", 1, 3), busy_time("cat", 5, 6)],
    },
    rest: 1h,
    cap: Cap { limit: 2h, period: 6h },
  })

  check_every_stop(World {
    schedule: ann_and_bob("cat dan", [
      cover(:primary, "cat", 4, 6),
      cover(:primary, "cat", 8, 10),
      cover(:backup, "dan", 3, 7),
    ]),
    leave: Leave {
      absences: [
        naming("dan", away("ann", 8, 12)),
        naming("cat", away("bob", 10, 11)),
        naming("cat", away("bob", 3, 4)),
        naming("dan", away("bob", 4, 8)),
        away("bob", 6, 9),
      ],
      busy: [busy_time("dan", 3, 7)],
    },
    rest: 1h,
    cap: Cap { limit: 4h, period: 11h },
  })

  check_every_stop(World {
    schedule: ann_and_bob("cat dan", [
      cover(:primary, "dan", 6, 7),
      cover(:primary, "cat", 7, 9),
      cover(:backup, "cat", 6, 7),
      cover(:backup, "dan", 8, 10),
    ]),
    leave: Leave {
      absences: [
        naming("cat", away("bob", 6, 9)),
        naming("cat", away("bob", 7, 10)),
        naming("cat", away("ann", 7, 9)),
        away("bob", 8, 10),
        away("cat", 7, 9),
        naming("cat", away("ann", 7, 9)),
        naming("cat", away("ann", 2, 5)),
      ],
      busy: [busy_time("cat", 6, 7)],
    },
    rest: 0h,
    cap: Cap { limit: 3h, period: 10h },
  })
}

test "moving to the other role makes no room, so it's no part of a trade" {
  check_every_stop(World {
    schedule: ann_and_bob("cat dan eve", [
      cover(:primary, "cat", 3, 5),
      cover(:primary, "eve", 5, 7),
      cover(:primary, "dan", 7, 9),
      cover(:primary, "cat", 9, 11),
      cover(:primary, "dan", 11, 12),
    ]),
    leave: Leave {
      absences: [
        naming("cat", away("ann", 5, 8)),
        naming("eve", away("ann", 9, 12)),
        naming("dan", away("ann", 3, 5)),
        away("ann", 7, 9),
        naming("cat", away("eve", 5, 7)),
        away("bob", 2, 4),
        naming("cat", away("bob", 1, 5)),
      ],
      busy: [busy_time("dan", 7, 9), busy_time("cat", 9, 11)],
    },
    rest: 1h,
    cap: Cap { limit: 4h, period: 16h },
  })

  check_every_stop(World {
    schedule: ann_and_bob("cat dan eve", [
      cover(:primary, "cat", 2, 5),
      cover(:primary, "cat", 6, 7),
      cover(:primary, "dan", 7, 8),
      cover(:primary, "eve", 9, 11),
      cover(:backup, "dan", 6, 7),
    ]),
    leave: Leave {
      absences: [
        naming("dan", away("ann", 2, 5)),
        naming("eve", away("ann", 9, 11)),
        naming("eve", away("bob", 6, 7)),
        away("ann", 6, 8),
        naming("eve", away("ann", 6, 8)),
        away("dan", 6, 7),
        naming("eve", away("ann", 7, 11)),
        naming("dan", away("bob", 1, 5)),
      ],
      busy: [busy_time("cat", 6, 7), busy_time("dan", 7, 8), busy_time("eve", 9, 11)],
    },
    rest: 0h,
    cap: Cap { limit: 4h, period: 8h },
  })
}

test "a run that plans again finishes its trade, though a fresh plan wouldn't" {
  check_every_stop(World {
    schedule: ann_and_bob("cat dan eve", [
      cover(:primary, "cat", 9, 10),
      cover(:backup, "eve", 2, 4),
      cover(:backup, "dan", 5, 6),
      cover(:backup, "cat", 6, 7),
      cover(:backup, "dan", 7, 8),
    ]),
    leave: Leave {
      absences: [
        naming("cat", away("bob", 6, 8)),
        naming("eve", away("bob", 5, 6)),
        away("bob", 2, 4),
        naming("dan", away("bob", 6, 8)),
        away("ann", 9, 10),
        naming("dan", away("ann", 7, 9)),
      ],
      busy: [
        busy_time("cat", 9, 10),
        busy_time("eve", 2, 4),
        busy_time("dan", 5, 6),
        busy_time("dan", 7, 8),
      ],
    },
    rest: 0h,
    cap: Cap { limit: 2h, period: 11h },
  })

  check_every_stop(World {
    schedule: ann_and_bob("cat dan eve", [
      cover(:primary, "cat", 5, 7),
      cover(:primary, "dan", 8, 10),
      cover(:primary, "eve", 10, 11),
      cover(:backup, "eve", 8, 9),
    ]),
    leave: Leave {
      absences: [
        naming("cat", away("ann", 9, 11)),
        naming("cat", away("bob", 11, 12)),
        naming("eve", away("ann", 5, 7)),
        naming("cat", away("ann", 8, 9)),
        naming("dan", away("bob", 8, 9)),
        away("ann", 7, 8),
      ],
      busy: [busy_time("cat", 5, 7), busy_time("eve", 10, 11)],
    },
    rest: 2h,
    cap: Cap { limit: 2h, period: 15h },
  })

  check_every_stop(World {
    schedule: ann_and_bob("cat dan", [
      cover(:primary, "cat", 8, 9),
      cover(:primary, "cat", 10, 11),
      cover(:backup, "dan", 3, 5),
    ]),
    leave: Leave {
      absences: [
        naming("dan", away("ann", 8, 9)),
        naming("cat", away("bob", 3, 5)),
        away("ann", 10, 11),
        naming("cat", away("ann", 0, 1)),
        naming("cat", away("bob", 1, 2)),
      ],
      busy: [busy_time("cat", 10, 11)],
    },
    rest: 1h,
    cap: Cap { limit: 2h, period: 16h },
  })

  check_every_stop(World {
    schedule: ann_and_bob("cat dan eve fay", [
      cover(:primary, "cat", 2, 3),
      cover(:primary, "eve", 10, 12),
      cover(:backup, "fay", 0, 3),
      cover(:backup, "cat", 6, 7),
      cover(:backup, "dan", 10, 12),
    ]),
    leave: Leave {
      absences: [
        naming("dan", away("ann", 10, 12)),
        away("bob", 6, 7),
        naming("eve", away("ann", 2, 3)),
        naming("fay", away("bob", 10, 12)),
        naming("fay", away("bob", 0, 3)),
        naming("fay", away("cat", 2, 3)),
        away("ann", 8, 11),
        naming("dan", away("ann", 0, 2)),
      ],
      busy: [busy_time("fay", 0, 3), busy_time("cat", 6, 7)],
    },
    rest: 2h,
    cap: Cap { limit: 3h, period: 14h },
  })

  check_every_stop(World {
    schedule: ann_and_bob("cat dan eve", [
      cover(:primary, "dan", 0, 2),
      cover(:primary, "eve", 2, 4),
      cover(:primary, "cat", 6, 7),
      cover(:primary, "dan", 7, 8),
      cover(:primary, "cat", 8, 10),
    ]),
    leave: Leave {
      absences: [
        naming("cat", away("ann", 6, 8)),
        naming("dan", away("ann", 8, 9)),
        naming("cat", away("ann", 7, 10)),
        naming("eve", away("ann", 1, 4)),
        naming("eve", away("ann", 0, 2)),
        naming("eve", away("ann", 0, 3)),
      ],
      busy: [busy_time("eve", 2, 4), busy_time("cat", 6, 7), busy_time("dan", 7, 8)],
    },
    rest: 1h,
    cap: Cap { limit: 3h, period: 16h },
  })
}

test "cover that a slow run gave passes on, where it no longer fits" {
  check_every_stop(World {
    schedule: ann_and_bob("cat dan eve", [
      cover(:primary, "dan", 0, 1),
      cover(:primary, "cat", 5, 6),
      cover(:backup, "eve", 0, 1),
    ]),
    leave: Leave {
      absences: [
        naming("eve", away("ann", 5, 6)),
        naming("cat", away("ann", 0, 1)),
        naming("cat", away("bob", 0, 1)),
        away("ann", 5, 6),
        naming("eve", away("ann", 11, 12)),
        away("ann", 9, 10),
      ],
      busy: [busy_time("eve", 0, 1)],
    },
    rest: 2h,
    cap: Cap { limit: 1h, period: 16h },
  })

  check_every_stop(World {
    schedule: ann_and_bob("cat dan eve", [
      cover(:primary, "dan", 0, 3),
      cover(:primary, "cat", 6, 9),
      cover(:backup, "eve", 0, 3),
    ]),
    leave: Leave {
      absences: [
        naming("eve", away("ann", 6, 9)),
        naming("dan", away("bob", 0, 2)),
        naming("dan", away("bob", 2, 3)),
        naming("cat", away("ann", 0, 2)),
        away("ann", 2, 3),
        away("bob", 5, 7),
        away("bob", 8, 9),
      ],
      busy: [busy_time("eve", 0, 3)],
    },
    rest: 1h,
    cap: Cap { limit: 3h, period: 13h },
  })

  check_every_stop(World {
    schedule: ann_and_bob("cat dan eve fay", [
      cover(:primary, "fay", 0, 2),
      cover(:primary, "dan", 2, 3),
      cover(:primary, "cat", 3, 5),
      cover(:backup, "eve", 0, 2),
      cover(:backup, "dan", 3, 4),
    ]),
    leave: Leave {
      absences: [
        away("bob", 2, 4),
        naming("cat", away("bob", 0, 2)),
        naming("cat", away("ann", 0, 2)),
        naming("eve", away("ann", 3, 5)),
      ],
      busy: [busy_time("dan", 2, 3), busy_time("eve", 0, 2)],
    },
    rest: 1h,
    cap: Cap { limit: 2h, period: 14h },
  })
}
