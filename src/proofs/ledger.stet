// The terms and lemmas that the proofs in ledger.stet use.
part of ledger

spec fn overlap(held: Span, start: Moment, end: Moment) -> Int {
  max(min(held.end.micros(), end.micros()) - max(held.start.micros(), start.micros()), 0)
}

spec fn time_in(spans: [Span], start: Moment, end: Moment) -> Int {
  spans.sum(held => overlap(held, start, end))
}

spec fn Cap.time_from(self, spans: [Span], start: Moment) -> Int {
  time_in(spans, start, start + @period)
}

// ## A ledger agrees with its schedule

spec fn covers(duty: Duty, person: Str) -> Bool { duty.source is :cover and duty.person == person }

// Whether the ledger has the schedule's cover from `first` up to `last`, and nothing else.
spec fn is_exact(ledger: Ledger, schedule: Schedule, first: Moment, last: Moment) -> Bool {
  every person: Text {
    every start: Moment {
      every end: Moment {
        ledger.time_held(person, start, end)
          == time_covering(schedule, person, max(start, first), min(end, last))
      }
    }
  }
}

spec fn slot_time(slot: Slot, person: Str, start: Moment, end: Moment) -> Int {
  is_cover = covers(slot.current.primary, person) or covers(slot.current.backup, person)
  if is_cover { overlap(slot.span, start, end) } else { 0 }
}

spec fn adds_slot(before: Ledger, after: Ledger, slot: Slot) -> Bool {
  every person: Text {
    every start: Moment {
      every end: Moment {
        after.time_held(person, start, end)
          == before.time_held(person, start, end) + slot_time(slot, person, start, end)
      }
    }
  }
}

proof fn stays_exact(before: Ledger, after: Ledger, schedule: Schedule, first: Moment, slot: Slot) {
  require first <= slot.span.start, is_exact(before, schedule, first, slot.span.start)
  require adds_slot(before, after, slot)
  require every at: Moment {
    if slot.span.has(at) { timeline.is_true_at(slot, schedule, Leave {}, at) }
  }

  claim is_exact(after, schedule, first, slot.span.end)

  prove every person: Text {
    every start: Moment {
      every end: Moment {
        after.time_held(person, start, end)
          == time_covering(schedule, person, max(start, first), min(end, slot.span.end))
      }
    }
  } by {
    slot_adds_up(schedule, slot, person, max(start, first), min(end, slot.span.end))
  }
}

proof fn slot_adds_up(schedule: Schedule, slot: Slot, person: Str, start: Moment, end: Moment) {
  require end <= slot.span.end
  require every at: Moment {
    if slot.span.has(at) { timeline.is_true_at(slot, schedule, Leave {}, at) }
  }

  decreases max(end.micros() - slot.span.start.micros(), 0)
  claim time_covering(schedule, person, start, end)
    == time_covering(schedule, person, start, min(end, slot.span.start))
      + slot_time(slot, person, start, end)

  if slot.span.start < end { slot_adds_up(schedule, slot, person, start, end - 1us) }
}

// ## A few periods stand for all of them

// Whether the periods that `period_over` looks at are all within the limit.
spec fn has_low_peaks(cap: Cap, spans: [Span], first: Moment, last: Moment, limit: Int) -> Bool {
  every start: Moment {
    if first <= start <= last and (start == first or start == last or may_peak(cap, spans, start)) {
      cap.time_from(spans, start) <= limit
    }
  }
}

spec fn may_peak(cap: Cap, spans: [Span], start: Moment) -> Bool {
  any held in spans { start == held.start or start == held.end - cap.period }
}

// Anywhere else, a total that isn't falling goes on that way.
proof fn is_convex(cap: Cap, spans: [Span], at: Moment) {
  require at - 1us < at < at + 1us, not may_peak(cap, spans, at)
  claim 2 * cap.time_from(spans, at)
    <= cap.time_from(spans, at - 1us) + cap.time_from(spans, at + 1us)

  if spans.size > 0 { is_convex(cap, spans[..spans.size - 1], at) }
}

proof fn peaks_bound_all(
  cap: Cap,
  spans: [Span],
  first: Moment,
  last: Moment,
  limit: Int,
  at: Moment,
) {
  require has_low_peaks(cap, spans, first, last, limit), first <= at <= last
  claim cap.time_from(spans, at) <= limit

  if at < last {
    if cap.time_from(spans, at) <= cap.time_from(spans, at + 1us) {
      climb_later(cap, spans, first, last, limit, at + 1us)
    } else {
      climb_earlier(cap, spans, first, last, limit, at)
    }
  }
}

proof fn climb_later(cap: Cap, spans: [Span], first: Moment, last: Moment, limit: Int, at: Moment) {
  require has_low_peaks(cap, spans, first, last, limit), first < at <= last
  require cap.time_from(spans, at - 1us) <= cap.time_from(spans, at)
  decreases last.micros() - at.micros()
  claim cap.time_from(spans, at) <= limit

  if at < last and not may_peak(cap, spans, at) {
    is_convex(cap, spans, at)
    climb_later(cap, spans, first, last, limit, at + 1us)
  }
}

proof fn climb_earlier(
  cap: Cap,
  spans: [Span],
  first: Moment,
  last: Moment,
  limit: Int,
  at: Moment,
) {
  require has_low_peaks(cap, spans, first, last, limit), first <= at < last
  require cap.time_from(spans, at + 1us) <= cap.time_from(spans, at)
  decreases at.micros() - first.micros()
  claim cap.time_from(spans, at) <= limit

  if at > first and not may_peak(cap, spans, at) {
    is_convex(cap, spans, at)
    climb_earlier(cap, spans, first, last, limit, at - 1us)
  }
}
