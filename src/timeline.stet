// Cuts time into slots within which nothing changes.
import ./leave { Leave, has_named, is_marked_busy, is_on_leave }
import ./schedule { ByRole, Duty, Role, Schedule, Span, duty_lasts, regular_lasts }

// Cover counts toward someone's tally for this long. Without a limit, a newcomer would be given all
// of the cover until they had caught up with years of it.
pub const history_days = 90

pub data Slot {
  span: Span,
  away: List<Text>,
  busy: List<Text>,
  current: ByRole<Duty>,
  regular: ByRole<Duty>,  // who would be on call without any cover
  named: ByRole<Text?>,   // whom each regular's leave names as their substitute
}

pub fn Slot.is_available(self, person: Str) -> Bool {
  not @away.has(person) and not @busy.has(person)
}

// Whether what a slot says of who is on call, away and busy is true at one moment.
pub spec fn is_true_at(slot: Slot, schedule: Schedule, leave: Leave, at: Moment) -> Bool {
  slot.current.primary == schedule.duty(:primary, at)
    and slot.current.backup == schedule.duty(:backup, at)
    and every person: Text { slot.away.has(person) == is_on_leave(leave, person, at) }
    and every person: Text { slot.busy.has(person) == is_marked_busy(leave, person, at) }
}

pub spec fn has_true_names(slot: Slot, leave: Leave, at: Moment) -> Bool {
  every role: Role {
    every name: Text {
      (slot.named.of(role) == name) == has_named(leave, slot.regular.of(role).person, name, at)
    }
  }
}

pub spec fn has_regulars(slot: Slot) -> Bool {
  slot.regular.primary.source is not :cover and slot.regular.backup.source is not :cover
}

// Whether the slots run from `start` to `end`, with no gap and no overlap.
pub spec fn runs_between(slots: [Slot], start: Moment, end: Moment) -> Bool {
  if slots.is_empty() { return start == end }
  slots[0].span.start == start
    and slots[slots.size - 1].span.end == end
    and every i in 1..slots.size { slots[i - 1].span.end == slots[i].span.start }
}

// Returns slots that fill `span`, in order.
pub fn survey(schedule: Schedule, leave: Leave, span: Span) -> List<Slot> {
  claim runs_between(result, span.start, span.end)
  claim every slot in result { has_regulars(slot) }
  claim every slot in result {
    every at: Moment {
      if slot.span.has(at) { is_true_at(slot, schedule, leave, at) }
    }
  }

  claim every slot in result {
    every at: Moment {
      if slot.span.has(at) { slot.regular == schedule.without_cover().duties(at) }
    }
  }

  claim every slot in result {
    every at: Moment {
      if slot.span.has(at) { has_true_names(slot, leave, at) }
    }
  }

  uncovered = schedule.without_cover()
  var slots = List<Slot>(), start = span.start
  while start < span.end {
    end = leave.next_change(start, limit: min(schedule.next_change(start), span.end))
    regular = uncovered.duties(start)
    away = leave.people_away(start)
    slot = Slot {
      span: Span { start, end },
      away,
      busy: leave.people_busy(start),
      current: schedule.duties(start),
      regular,
      named: ByRole {
        primary: named_by(regular.primary.person, away, leave, start),
        backup: named_by(regular.backup.person, away, leave, start),
      },
    }

    prove every at: Moment {
      if slot.span.has(at) { is_true_at(slot, schedule, leave, at) }
    } by {
      duty_lasts(schedule, :primary, start, at)
      duty_lasts(schedule, :backup, start, at)
    }

    prove every at: Moment {
      if slot.span.has(at) { slot.regular == uncovered.duties(at) }
    } by {
      regular_lasts(schedule, :primary, start, at)
      regular_lasts(schedule, :backup, start, at)
    }

    prove every at: Moment {
      if slot.span.has(at) { has_true_names(slot, leave, at) }
    }

    slots.push(slot)
    start = end
  }

  slots
}

// Searching the leave is slow, and only those who are `away` can have named anyone.
fn named_by(person: Str, away: [Text], leave: Leave, at: Moment) -> Text? {
  if away.has(person) { leave.substitute_for(person, at) } else { none }
}

// Returns the time that a run may change. It begins with the current minute, and looks `days`
// ahead. It goes on to the end of that primary shift, or a daily run would hand out the shift a day
// at a time. It also takes in all of the cover that exists, in case that's no longer needed.
pub fn window(schedule: Schedule, now: Moment, days: Size) -> Span {
  claim result.start <= now and now - result.start < 1m
  claim every override in schedule.overrides {
    not override.is_cover or override.span.end <= result.end
  }

  start = now.round_down(1m)
  var end = schedule.rotations.primary.next_handoff(start + 24h * days)
  for override in schedule.overrides {
    if override.is_cover { end = max(end, override.span.end) }
  }

  Span { start, end }
}

// Returns the part of the past that counts toward the tallies.
pub fn history(window: Span) -> Span {
  Span { start: window.start - 24h * history_days, end: window.start }
}
