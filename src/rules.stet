// The last check on a write before it's sent. It knows nothing of how the write was planned, apart
// from the `goal`, which is the schedule as the last of the plan's writes will leave it. If there's
// a cap, `ledger` has the goal's cover.
import ./leave { Leave, is_marked_busy, is_on_leave }
import ./ledger { Ledger }
import ./schedule { Override, Role, Schedule, Span, Write, applied, is_of_cover }

// Whether the rules hold at one moment, when a write takes the schedule from `before` to `after`.
spec fn is_safe_at(
  before: Schedule,
  after: Schedule,
  leave: Leave,
  now: Moment,
  at: Moment,
) -> Bool {
  was_sound = before.duty(:primary, at).person != before.duty(:backup, at).person
  is_sound = after.duty(:primary, at).person != after.duty(:backup, at).person
  (is_sound or not was_sound) and every role: Role {
    if after.duty(role, at) != before.duty(role, at) {
      at >= now
        and before.duty(role, at).source is not :hand
        and not (after.duty(role, at).source is :cover
          and (is_on_leave(leave, after.duty(role, at).person, at)
            or is_marked_busy(leave, after.duty(role, at).person, at)))
    }
  }
}

// Whether rule 5 holds at one moment. A write may only put someone on call during their leave if
// the goal has them there too, and either that was entered by hand or nobody is free.
spec fn has_no_fallback_at(
  before: Schedule,
  after: Schedule,
  goal: Schedule,
  leave: Leave,
  ledger: Ledger?,
  at: Moment,
) -> Bool {
  every role: Role {
    if after.duty(role, at) != before.duty(role, at)
        and is_on_leave(leave, after.duty(role, at).person, at) {
      after.duty(role, at) == goal.duty(role, at)
        and (after.duty(role, at).source is :hand or is_nobody_free(goal, leave, ledger, at))
    }
  }
}

spec fn is_nobody_free(schedule: Schedule, leave: Leave, ledger: Ledger?, at: Moment) -> Bool {
  every role: Role {
    every person in schedule.rotations.of(role).people {
      is_on_leave(leave, person, at)
        or is_marked_busy(leave, person, at)
        or (ledger is some(held) and held.is_full_at(person, at))
        or person == schedule.duty(:primary, at).person
        or person == schedule.duty(:backup, at).person
    }
  }
}

// Whether rule 7 holds at one moment.
spec fn keeps_cap_at(before: Schedule, after: Schedule, ledger: Ledger?, at: Moment) -> Bool {
  held = ledger else return true
  every role: Role {
    if after.duty(role, at) != before.duty(role, at) and after.duty(role, at).source is :cover {
      held.is_within_at(after.duty(role, at).person, at)
    }
  }
}

spec fn entered_by_hand(schedule: Schedule) -> [Override] {
  schedule.overrides.filter(override => not override.is_cover)
}

pub fn allows(
  before: Schedule,
  write: Write,
  goal: Schedule,
  leave: Leave,
  now: Moment,
  ledger: Ledger? = none,
) -> Bool {
  claim if result { is_of_cover(write, before) }
  claim if result {
    entered_by_hand(applied(before, write)) == entered_by_hand(before)
  }

  claim if result {
    every at: Moment { is_safe_at(before, applied(before, write), leave, now, at) }
  }

  claim if result {
    every at: Moment {
      has_no_fallback_at(before, applied(before, write), goal, leave, ledger, at)
    }
  }

  claim if result {
    every at: Moment { keeps_cap_at(before, applied(before, write), ledger, at) }
  }

  span = cover_written(before, write) else return false
  after = applied(before, write)

  // Nothing differs outside the span, and inside it one moment stands for all up to the next
  // change.
  var at = span.start
  while at < span.end {
    invariant every earlier: Moment {
      if span.start <= earlier < at { is_safe_at(before, after, leave, now, earlier) }
    }

    invariant every earlier: Moment {
      if span.start <= earlier < at {
        has_no_fallback_at(before, after, goal, leave, ledger, earlier)
      }
    }

    invariant every earlier: Moment {
      if span.start <= earlier < at { keeps_cap_at(before, after, ledger, earlier) }
    }

    limit = min(min(before.next_change(at), after.next_change(at)), goal.next_change(at))
    next = leave.next_change(at, limit)
    part = Span { start: at, end: next }

    // No duty changes inside the part, in any of the three schedules.
    proof stays_steady(before, part)
    proof stays_steady(after, part)
    proof stays_steady(goal, part)
    if not passes_at(before, after, leave, now, at) { return false }
    if falls_back_in(before, after, goal, leave, ledger, part) { return false }
    if breaks_cap_in(before, after, ledger, part) { return false }

    at = next
  }

  prove every outside: Moment {
    if not span.has(outside) {
      is_safe_at(before, after, leave, now, outside)
        and has_no_fallback_at(before, after, goal, leave, ledger, outside)
        and keeps_cap_at(before, after, ledger, outside)
    }
  } by {
    unchanged_outside(before, write, span, :primary, outside)
    unchanged_outside(before, write, span, :backup, outside)
  }

  true
}

// Returns the span of the cover that a write adds, shortens or removes. Returns none if it does
// anything else.
fn cover_written(schedule: Schedule, write: Write) -> Span? {
  override = match write {
    :add(added) => added
    :cut(at, _) | :remove(at) => try schedule.overrides.get(at)
  }

  span = override.span
  if write is :cut(_, keep) and (keep.start < span.start or keep.end > span.end) { return none }
  if override.is_cover { span } else { none }
}

fn passes_at(before: Schedule, after: Schedule, leave: Leave, now: Moment, at: Moment) -> Bool {
  claim result == is_safe_at(before, after, leave, now, at)

  was = before.duties(at)
  becomes = after.duties(at)
  if schedule.is_clash(becomes) and not schedule.is_clash(was) { return false }

  Role.all.all(role => {
    duty = becomes.of(role)
    is_unavailable = duty.source is :cover and not leave.is_available(duty.person, at)
    duty == was.of(role) or (at >= now and was.of(role).source is not :hand and not is_unavailable)
  })
}

fn falls_back_in(
  before: Schedule,
  after: Schedule,
  goal: Schedule,
  leave: Leave,
  ledger: Ledger?,
  part: Span,
) -> Bool {
  proved require is_steady(before, part), is_steady(after, part), is_steady(goal, part)
  proved require is_leave_steady(leave, part)
  claim every later: Moment {
    if not result and part.has(later) {
      has_no_fallback_at(before, after, goal, leave, ledger, later)
    }
  }

  claim if ledger is none {
    result == not has_no_fallback_at(before, after, goal, leave, ledger, part.start)
  }

  at = part.start
  Role.all.any(role => {
    duty = after.duty(role, at)
    if duty == before.duty(role, at) or not leave.is_away(duty.person, at) { return false }
    duty != goal.duty(role, at)
      or (duty.source is not :hand and has_free_person(goal, leave, ledger, part))
  })
}

fn has_free_person(schedule: Schedule, leave: Leave, ledger: Ledger?, part: Span) -> Bool {
  proved require is_steady(schedule, part), is_leave_steady(leave, part)
  claim every at: Moment {
    if not result and part.has(at) { is_nobody_free(schedule, leave, ledger, at) }
  }

  claim if ledger is none {
    result == not is_nobody_free(schedule, leave, ledger, part.start)
  }

  on_call = schedule.duties(part.start)
  Role.all.any(
    role => schedule.rotations.of(role).people.any(
      person => leave.is_available(person, part.start)
        and person != on_call.primary.person
        and person != on_call.backup.person
        and not (ledger is some(held) and held.is_full(person, part))
    )
  )
}

fn breaks_cap_in(before: Schedule, after: Schedule, ledger: Ledger?, part: Span) -> Bool {
  proved require is_steady(before, part), is_steady(after, part)
  claim every at: Moment {
    if not result and part.has(at) { keeps_cap_at(before, after, ledger, at) }
  }

  held = ledger else return false
  Role.all.any(role => {
    duty = after.duty(role, part.start)
    duty != before.duty(role, part.start)
      and duty.source is :cover
      and held.is_over(duty.person, part)
  })
}

// ## Lemmas

spec fn is_steady(schedule: Schedule, part: Span) -> Bool {
  every at: Moment {
    every role: Role {
      if part.has(at) { schedule.duty(role, at) == schedule.duty(role, part.start) }
    }
  }
}

spec fn is_leave_steady(leave: Leave, part: Span) -> Bool {
  every at: Moment {
    every person: Text {
      if part.has(at) {
        is_on_leave(leave, person, at) == is_on_leave(leave, person, part.start)
          and is_marked_busy(leave, person, at) == is_marked_busy(leave, person, part.start)
      }
    }
  }
}

proof fn stays_steady(steady: Schedule, part: Span) {
  require part.end <= steady.next_change(part.start)
  claim is_steady(steady, part)
}

proof fn unchanged_outside(before: Schedule, write: Write, span: Span, role: Role, at: Moment) {
  require cover_written(before, write) == span, not span.has(at)
  claim if applied(before, write) returns after { after.duty(role, at) == before.duty(role, at) }
}
