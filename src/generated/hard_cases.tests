// Teams that long searches of the generated ones turned up. They're written out whole, so that they
// stay the same when a generator changes.
import ../leave { Leave }
import ../ledger { Cap }
import ../samples { away, busy_time, by_hand, cover, hour, naming, rotation }
import ../schedule { ByRole, Override, Rotation, Schedule }
import ./checks { check_every_stop, check_run }
import ./worlds { World, states }

// Returns a rotation whose first shift begins at the hour `start`.
fn turns(people: Str, shift: Duration, start: Int) -> Rotation {
  Rotation { ..rotation(people, shift), start: hour(start) }
}

fn schedule_of(
  take primary: Rotation,
  take backup: Rotation,
  take overrides: List<Override>,
) -> Schedule {
  Schedule { rotations: ByRole { primary, backup }, overrides }
}

// ## Swaps

// In these, a stand-in only has room because other cover of theirs is about to be removed.
test "room that's left by a swap is used in the same run" {
  check_every_stop(World {
    schedule: schedule_of(turns("cat dan ann", 5h, -4), turns("dan dan", 4h, 2), [
      cover(:primary, "dan", 9, 10),
      cover(:backup, "cat", -1, 8),
      cover(:primary, "ann", 3, 7),
      cover(:backup, "dan", 3, 7),
    ]),
    leave: Leave {
      busy: [busy_time("ann", 5, 8), busy_time("dan", -1, 2), busy_time("ann", 8, 11)],
    },
    rest: 2h,
    cap: Cap { limit: 5h, period: 10h },
  })

  check_every_stop(World {
    schedule: schedule_of(turns("cat cat bob ann", 4h, 2), turns("cat bob bob cat", 7h, 1), [
      by_hand(:primary, "cat", 5, 8),
      cover(:primary, "bob", 9, 10),
      by_hand(:primary, "ann", 1, 9),
      by_hand(:backup, "cat", 5, 10),
      cover(:primary, "bob", 0, 5),
      cover(:primary, "cat", 1, 8),
      cover(:backup, "ann", 1, 8),
    ]),
    leave: Leave {
      busy: [
        busy_time("cat", -1, 7),
        busy_time("ann", 11, 12),
        busy_time("cat", 6, 11),
        busy_time("bob", 8, 12),
      ],
    },
    rest: 3h,
    cap: Cap { limit: 1h, period: 3h },
  })

  check_every_stop(World {
    schedule: schedule_of(turns("bob dan", 5h, 4), turns("eve ann", 3h, 2), [
      cover(:backup, "dan", 2, 7),
      cover(:primary, "bob", 9, 10),
      by_hand(:backup, "ann", -2, 11),
      cover(:backup, "eve", -2, 9),
      cover(:backup, "dan", 10, 11),
      cover(:primary, "ann", 10, 11),
    ]),
    leave: Leave {
      absences: [away("ann", -3, 5), away("bob", 3, 8), away("dan", 11, 12)],
      busy: [
        busy_time("eve", 3, 8),
        busy_time("bob", 9, 12),
        busy_time("bob", -3, 8),
        busy_time("ann", 4, 10),
      ],
    },
    rest: 0h,
    cap: Cap { limit: 4h, period: 8h },
  })

  check_every_stop(World {
    schedule: schedule_of(turns("cat ann bob", 6h, -1), turns("bob dan dan cat", 5h, -1), [
      cover(:backup, "cat", -2, 12),
      cover(:primary, "cat", 0, 7),
      cover(:primary, "bob", 2, 8),
      cover(:primary, "dan", 5, 10),
      cover(:backup, "ann", 5, 10),
    ]),
    leave: Leave {
      absences: [away("bob", 6, 12)],
      busy: [busy_time("ann", 3, 5), busy_time("cat", 10, 12)],
    },
    rest: 2h,
    cap: Cap { limit: 3h, period: 6h },
  })
}

test "a stand-in's room can be used again once the swap is over" {
  check_every_stop(World {
    schedule: schedule_of(turns("bob", 4h, 4), turns("bob ann cat cat", 7h, 3), [
      cover(:primary, "ann", 8, 10),
      cover(:primary, "cat", 0, 8),
      by_hand(:backup, "ann", 5, 7),
    ]),
    leave: Leave {
      absences: [away("cat", 10, 12), away("ann", -3, -1), away("cat", 9, 12), away("cat", 9, 12)],
      busy: [busy_time("bob", 8, 11), busy_time("bob", -2, 9)],
    },
    rest: 0h,
    cap: Cap { limit: 3h, period: 10h },
  })
}

test "one swap doesn't wait for the room of another's stand-in" {
  check_every_stop(World {
    schedule: schedule_of(turns("cat ann bob", 3h, 2), turns("bob", 6h, -2), [
      cover(:primary, "ann", 6, 11),
      cover(:primary, "cat", 8, 10),
      cover(:backup, "bob", 1, 11),
    ]),
    leave: Leave { absences: [away("ann", -4, 5), away("bob", 0, 6), away("bob", 1, 7)] },
    rest: 2h,
    cap: Cap { limit: 2h, period: 8h },
  })
}

test "a swap that adds no hours doesn't wait until its stand-in's room has gone" {
  world = World {
    schedule: schedule_of(turns("bob cat bob dan", 6h, -4), turns("cat bob ann", 7h, -1), [
      cover(:primary, "dan", 23, 26),
      by_hand(:primary, "ann", 54, 83),
      cover(:primary, "dan", 20, 23),
      cover(:backup, "dan", 9, 11),
      cover(:primary, "ann", 26, 30),
      cover(:primary, "dan", 30, 31),
      cover(:primary, "dan", 32, 38),
      cover(:primary, "dan", 44, 50),
      cover(:primary, "cat", 56, 62),
      cover(:backup, "dan", 26, 30),
      cover(:backup, "dan", 31, 32),
      cover(:backup, "cat", 32, 41),
      cover(:backup, "dan", 50, 51),
      by_hand(:backup, "cat", 14, 26),
      cover(:primary, "ann", 12, 13),
      cover(:backup, "bob", 63, 67),
    ]),
    leave: Leave {
      absences: [
        naming("ann", away("dan", 11, 17)),
        naming("cat", away("bob", -2, 31)),
        naming("ann", away("ann", 34, 38)),
        naming("bob", away("bob", 7, 18)),
        naming("ann", away("ann", 0, 2)),
        naming("cat", away("dan", 51, 76)),
        naming("bob", away("cat", 48, 53)),
        naming("cat", away("cat", 7, 14)),
        away("ann", 80, 110),
        naming("cat", away("cat", 43, 47)),
        away("dan", 48, 60),
      ],
      busy: [
        busy_time("bob", 46, 52),
        busy_time("dan", -1, 9),
        busy_time("dan", 59, 92),
        busy_time("bob", 31, 40),
        busy_time("ann", 73, 94),
      ],
    },
    rest: 0h,
    cap: Cap { limit: 4h, period: 16h },
    now: 31,
    end: 104,
  }

  check_run(world, states(world, world.schedule))
}
