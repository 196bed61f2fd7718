// Decides who should be on call, and states what's proved of that. The work is done in three steps:
// drafts.stet keeps the cover that's still good, named_cover.stet adds the named substitutes, and
// board.stet fills the gaps that are left.
part proofs/substitutes

import ./board { Board }
import ./drafts { Draft, has_nobody_free, holds, kept_duties, settle }
import ./leave { Leave, has_named, is_marked_busy, is_on_leave }
import ./ledger { Cap }
import ./named_cover { has_no_new_name, is_from, is_sound, named_duties }
import ./schedule { ByRole, Duty, Override, Role, Schedule, Span, is_in_rotation }
import ./timeline { Slot, has_regulars, has_true_names, is_true_at }

pub data Assignment { slot: Slot, planned: ByRole<Duty> }

// Whoever is newly chosen as cover is in a rotation, and is neither on leave nor busy. And the plan
// only gives one person both roles where it changes nothing.
spec fn is_safe_choice(
  planned: ByRole<Duty>,
  schedule: Schedule,
  leave: Leave,
  at: Moment,
) -> Bool {
  (planned.primary.person != planned.backup.person or planned == schedule.duties(at))
    and every role: Role {
      if planned.of(role).source is :cover and planned.of(role) != schedule.duty(role, at) {
        is_in_rotation(schedule, planned.of(role).person)
          and not is_on_leave(leave, planned.of(role).person, at)
          and not is_marked_busy(leave, planned.of(role).person, at)
      }
    }
}

spec fn is_called_for(slot: Slot, planned: ByRole<Duty>, role: Role) -> Bool {
  if planned.of(role).source is :cover and planned.of(role) != slot.current.of(role) {
    slot.regular.of(role).source is :rotation
      and (slot.away.has(slot.regular.of(role).person)
        or slot.regular.primary.person == slot.regular.backup.person)
  }
}

// Whether a named person covers a role, or else has the other one for a reason. It's their own, or
// they already had it, or it's the primary, and that names them too or has nobody else.
spec fn is_first_choice(
  slot: Slot,
  planned: ByRole<Duty>,
  role: Role,
  person: Str,
  team: [Text],
) -> Bool {
  other = role.other()
  is_needed_as_primary = (slot.named.primary is some(name) and name == person)
    or every each in team { each == person or slot.away.has(each) or slot.busy.has(each) }
  (planned.of(role).person == person and planned.of(role).source is :cover)
    or (planned.of(other).person == person
      and (slot.regular.of(other).person == person
        or slot.current.of(other).person == person
        or (other is :primary and is_needed_as_primary)))
}

// Returns who should hold each role in each slot of `window`. `rest` is the time off call that a
// substitute should have on each side of their cover.
//
// Under a cap, cover that passes on can leave its old holder with room for a gap that has already
// been passed over, so planning again may fill more. Named cover doesn't wait for the room that
// `freed` takes up, so the plan only keeps to the cap if all of that does pass on.
pub fn assign(
  schedule: Schedule,
  leave: Leave,
  window: Span,
  rest: Duration,
  cap: Cap? = none,
  freed: [Override] = [],
) -> List<Assignment> {
  claim timeline.runs_between(result.map(each => each.slot), window.start, window.end)
  claim every each in result {
    every at: Moment {
      if each.slot.span.has(at) { is_safe_choice(each.planned, schedule, leave, at) }
    }
  }

  // The claims below speak of slots, so each slot has to be true of this schedule and leave.
  claim every each in result {
    every at: Moment {
      if each.slot.span.has(at) {
        is_true_at(each.slot, schedule, leave, at)
          and each.slot.regular == schedule.without_cover().duties(at)
      }
    }
  }

  // So do its names, except that a cap may leave some out.
  claim every each in result {
    every at: Moment {
      if cap is none and each.slot.span.has(at) { has_true_names(each.slot, leave, at) }
    }
  }

  claim every each in result {
    every at: Moment {
      every role: Role {
        if each.slot.span.has(at) and each.slot.named.of(role) is some(name) {
          has_named(leave, each.slot.regular.of(role).person, name, at)
        }
      }
    }
  }

  // Without a cap, a turn in a rotation is only left with someone on leave if nobody is free.
  claim every each in result {
    every at: Moment {
      every role: Role {
        if cap is none
            and each.slot.span.has(at)
            and each.slot.regular.of(role).source is :rotation
            and is_on_leave(leave, each.planned.of(role).person, at) {
          every person: Text {
            if is_in_rotation(schedule, person) {
              is_on_leave(leave, person, at)
                or is_marked_busy(leave, person, at)
                or person == each.planned.primary.person
                or person == each.planned.backup.person
            }
          }
        }
      }
    }
  }

  // Whoever is named, new cover only replaces a rotation's turn that somebody had to take.
  claim every each in result {
    every role: Role { is_called_for(each.slot, each.planned, role) }
  }

  // Without a cap, a turn goes to whoever its leave names, if they can take it.
  claim every each in result {
    every at: Moment {
      every role: Role {
        every person: Text {
          if cap is none
              and each.slot.span.has(at)
              and each.slot.regular.of(role).source is :rotation
              and has_named(leave, each.slot.regular.of(role).person, person, at)
              and is_in_rotation(schedule, person)
              and not is_on_leave(leave, person, at)
              and not is_marked_busy(leave, person, at) {
            is_first_choice(each.slot, each.planned, role, person, schedule.team())
          }
        }
      }
    }
  }

  // These two are what `rerun_changes_nothing` rests on.
  claim every each in result {
    if cap is none { is_settled(each.slot, each.planned, schedule.team()) }
  }

  claim every each in result {
    if is_settled(each.slot, each.slot.current, schedule.team()) {
      each.planned == each.slot.current
    }
  }

  team = schedule.team()
  past = timeline.survey(schedule, leave, timeline.history(window))
  slots = timeline.survey(schedule, leave, window)

  // Duty just outside the window can't be changed, but it can cut a substitute's rest short.
  later = timeline.survey(schedule, leave, Span { start: window.end, end: window.end + rest + 1m })
  var board = Board.new(past, slots, later, team, rest, cap, freed)

  // The primary goes first, since it matters more when only one person is free.
  board.fill(:primary, schedule.rotations.primary)
  board.fill(:backup, schedule.rotations.backup)

  assignments = board.drafts[board.first..board.end].map(draft => Assignment {
    slot: draft.slot,
    planned: settle(draft, team),
  })

  prove every i, each in assignments {
    each.slot == board.drafts[board.first + i].slot and is_from(each.slot, slots, cap is not none)
  }

  prove every each in assignments {
    every at: Moment {
      if cap is none and each.slot.span.has(at) { has_true_names(each.slot, leave, at) }
    }
  }

  prove every i, each in assignments {
    follows_names(each.slot, each.planned, board.team, cap is not none)
  } by {
    names_are_followed(board.drafts[board.first + i], board.team, cap is not none)
  }

  prove every i, each in assignments {
    is_good_plan(each.slot, each.planned, board.team, cap is not none)
      and (cap is not none or is_settled(each.slot, each.planned, board.team))
      and (not is_settled(each.slot, each.slot.current, board.team)
        or each.planned == each.slot.current)
  } by {
    settling_is_good(board.drafts[board.first + i], board.team, cap is not none)
    plan_is_settled(board.drafts[board.first + i], board.team, cap is not none)
    settled_stays(board.drafts[board.first + i], board.team, cap is not none)
  }

  assignments
}

// Where a plan with no cap has been carried out, and the team, the regulars and the leave are as
// they were, another plan changes nothing. That's so whatever its window, its `rest`, its cap and
// the hours covered. A slot may lose its name, as it does under a cap, but mustn't get another. So
// this says nothing of emptying a cell, which can leave an earlier row's name to decide.
pub proof fn rerun_changes_nothing(
  first: Schedule,
  second: Schedule,
  leave: Leave,
  first_window: Span,
  second_window: Span,
  first_rest: Duration,
  second_rest: Duration,
  second_cap: Cap?,
  freed: [Override],
) {
  require first.rotations == second.rotations
  claim every earlier in assign(first, leave, first_window, first_rest) {
    every later in assign(second, leave, second_window, second_rest, second_cap, freed) {
      if later.slot.current == earlier.planned
          and later.slot.regular == earlier.slot.regular
          and has_no_new_name(later.slot, earlier.slot)
          and (every person: Text {
            later.slot.away.has(person) == earlier.slot.away.has(person)
              and later.slot.busy.has(person) == earlier.slot.busy.has(person)
          }) {
        later.planned == later.slot.current
      }
    }
  }
}
