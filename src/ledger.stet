// When each person is on cover, and how much more the cap lets them take.
part proofs/ledger

import ./leave { Leave }
import ./schedule { ByRole, Duty, Schedule, Span }
import ./timeline { Slot }

// Nobody is given more than `limit` of cover in any `period`, whenever that begins.
pub data Cap { limit: Duration, period: Duration = 168h } where 1m <= limit <= period

// Whether some period includes part of each span.
pub fn Cap.is_near(self, one: Span, other: Span) -> Bool {
  one.start - other.end < @period and other.start - one.end < @period
}

// A person's spans are in no order, and don't overlap.
pub type Ledger { pub readonly cap: Cap, by_person: Map<Text, List<Span>> = Map() }

// The microseconds from `start` up to `end` for which the ledger has a person on cover.
pub spec fn Ledger.time_held(self, person: Str, start: Moment, end: Moment) -> Int {
  spans = @by_person.get(person) else return 0
  time_in(spans, start, end)
}

// The microseconds from `start` up to `end` in which a person is on call as cover, in either role.
spec fn time_covering(schedule: Schedule, person: Str, start: Moment, end: Moment) -> Int {
  decreases max(end.micros() - start.micros(), 0)

  if end <= start { return 0 }
  last = end - 1us
  is_cover =
    covers(schedule.duty(:primary, last), person) or covers(schedule.duty(:backup, last), person)
  time_covering(schedule, person, start, last) + if is_cover { 1 } else { 0 }
}

// Whether the person is within the cap in every period that includes `at`.
pub spec fn Ledger.is_within_at(self, person: Str, at: Moment) -> Bool {
  every start: Moment {
    if start <= at < start + @cap.period {
      @time_held(person, start, start + @cap.period) <= @cap.limit.micros()
    }
  }
}

// Whether the minute of `at` touches a period in which the person has less than a minute left.
pub spec fn Ledger.is_full_at(self, person: Str, at: Moment) -> Bool {
  any start: Moment {
    at.round_down(1m) - @cap.period <= start <= at.round_down(1m) + 1m
      and @time_held(person, start, start + @cap.period) > (@cap.limit - 1m).micros()
  }
}

pub fn Ledger.new(cap: Cap) -> Ledger { Ledger { cap } }

// Returns the cover that a schedule has in effect, in every period that touches a minute of `span`.
pub fn around(schedule: Schedule, span: Span, cap: Cap) -> Ledger {
  claim result.cap == cap
  claim is_exact(result, schedule, span.start - (cap.period + 1m), span.end + (cap.period + 1m))

  // So whoever the ledger has within the cap really is.
  claim every person: Text {
    every at: Moment {
      every start: Moment {
        if span.has(at) and result.is_within_at(person, at) and start <= at < start + cap.period {
          time_covering(schedule, person, start, start + cap.period) <= cap.limit.micros()
        }
      }
    }
  }

  margin = cap.period + 1m
  within(schedule, Span { start: span.start - margin, end: span.end + margin }, cap)
}

pub fn within(schedule: Schedule, span: Span, cap: Cap) -> Ledger {
  claim result.cap == cap and is_exact(result, schedule, span.start, span.end)

  slots = timeline.survey(schedule, Leave {}, span)
  var ledger = Ledger.new(cap)
  for done, slot in slots {
    invariant done == 0 or span.start <= slots[done - 1].span.end
    invariant is_exact(
      ledger,
      schedule,
      span.start,
      if done == 0 { span.start } else { slots[done - 1].span.end },
    )

    spec before = ledger
    ledger.enter(slot)
    proof stays_exact(before, ledger, schedule, span.start, slot)
  }

  ledger
}

fn Ledger.enter(edit self, slot: Slot) {
  claim @cap == old @cap and adds_slot(old self, self, slot)

  ByRole { primary, backup } = slot.current
  if primary.source is :cover { @push(primary.person, slot.span) }
  if backup.source is :cover and backup != primary { @push(backup.person, slot.span) }
}

fn Ledger.push(edit self, person: Str, span: Span) {
  claim @cap == old @cap
  claim every other: Text {
    every start: Moment {
      every end: Moment {
        @time_held(other, start, end)
          == (old self).time_held(other, start, end)
            + if other == person { overlap(span, start, end) } else { 0 }
      }
    }
  }

  @by_person.get_or_insert(person, []).push(span)
}

// Time that the person already has isn't counted again.
pub fn Ledger.add(edit self, person: Str, span: Span) {
  @remove(person, span)
  @push(person, span)
}

// Adds as much from the start of `span` as the cap allows, and returns where that ends.
pub fn Ledger.add_what_fits(edit self, person: Str, span: Span) -> Moment {
  end = @reach(person, span)
  if end > span.start { @add(person, Span { ..span, end }) }
  end
}

pub fn Ledger.remove(edit self, person: Str, span: Span) {
  edit spans = @by_person.get(person) else return
  var kept = List<Span>()
  for held in spans {
    if held.start < span.start { kept.push(Span { ..held, end: min(held.end, span.start) }) }
    if held.end > span.end { kept.push(Span { ..held, start: max(held.start, span.end) }) }
  }

  spans = kept
}

// Returns the person's cover in the periods that begin from `first` to `last`.
fn Ledger.near(self, person: Str, first: Moment, last: Moment) -> List<Span> {
  claim every start: Moment {
    if first <= start <= last {
      @cap.time_from(result, start) == @time_held(person, start, start + @cap.period)
    }
  }

  spans = @by_person.get(person) else return []
  end = last + @cap.period
  spans.filter(held => held.end > first and held.start < end)
}

// Returns the microseconds of cover in the period that begins at `start`.
fn Cap.total(self, spans: [Span], start: Moment) -> Int {
  claim result == @time_from(spans, start)

  end = start + @period
  spans.sum(held => max((min(held.end, end) - max(held.start, start)).micros(), 0))
}

// Looks at the periods that begin from `first` to `last`, and returns the start of one in which the
// person has more than `limit`. It prefers a late one, so that callers can skip further.
fn Ledger.period_over(self, person: Str, first: Moment, last: Moment, limit: Duration) -> Moment? {
  claim if result is some(start) {
    first <= start <= last and @time_held(person, start, start + @cap.period) > limit.micros()
  }

  claim every start: Moment {
    if result is none and first <= start <= last {
      @time_held(person, start, start + @cap.period) <= limit.micros()
    }
  }

  spans = @near(person, first, last)

  // As a period slides, its total only stops rising where it starts or ends with some cover.
  starts = [first, last] + spans.map(held => held.start) + spans.map(held => held.end - @cap.period)
  var found: Moment? = none
  for done, start in starts {
    invariant every i in 0..done {
      if found is none and first <= starts[i] <= last {
        @cap.time_from(spans, starts[i]) <= limit.micros()
      }
    }

    if (found else first) <= start <= last and @cap.total(spans, start) > limit.micros() {
      found = start
    }
  }

  prove every start: Moment {
    if found is none and first <= start <= last { @cap.time_from(spans, start) <= limit.micros() }
  } by {
    peaks_bound_all(@cap, spans, first, last, limit.micros(), start)
  }

  found
}

// Whether the person is over the cap in any period that touches `span`.
pub fn Ledger.is_over(self, person: Str, span: Span) -> Bool {
  claim every at: Moment {
    if not result and span.has(at) { @is_within_at(person, at) }
  }

  @period_over(person, span.start - @cap.period, span.end, @cap.limit) is not none
}

// Whether the cap leaves the person no room anywhere in `span`.
pub fn Ledger.is_full(self, person: Str, span: Span) -> Bool {
  claim every at: Moment {
    if result and span.has(at) { @is_full_at(person, at) }
  }

  var minute = span.start.round_down(1m)
  while minute < span.end {
    invariant minute == minute.round_down(1m)

    start =
      @period_over(person, minute - @cap.period, minute + 1m, @cap.limit - 1m) else return false
    minute = max(minute + 1m, start + @cap.period).round_down(1m)
  }

  true
}

// Returns the moment up to which the person could cover `span` from its start, without passing the
// cap. That's its start if they have less than a minute left.
pub fn Ledger.reach(self, person: Str, span: Span) -> Moment {
  claim span.start <= result <= span.end

  first = span.start - @cap.period
  spans = @near(person, first, span.start).sorted_by(held => held.start)
  var end = max(span.end, span.start + 1m)

  // Moving a period to begin where some cover does never lowers its total.
  for start in [first, span.start] + spans.map(held => held.start) {
    if not first <= start <= span.start { continue }
    room = @cap.limit - 1us * @cap.total(spans, start)
    if room < 0s { return span.start }
    full = after_adding(spans, span.start, room)
    if full < start + @cap.period { end = min(end, full) }
  }

  if end - span.start < 1m { span.start } else { min(end, span.end) }
}

// Returns the latest end for new cover from `start` that adds only `amount` to the sorted `spans`.
fn after_adding(spans: [Span], start: Moment, amount: Duration) -> Moment {
  var end = start + amount
  for held in spans {
    if held.end > start and held.start <= end { end += held.end - max(held.start, start) }
  }

  end
}

// Returns the first moment at which any of the people could begin to cover, which is the start of
// `span` or a whole minute in it. Returns its end if there's none.
pub fn Ledger.first_room(self, people: [Text], span: Span) -> Moment {
  claim result <= span.end

  var first = span.end
  for person in people {
    var at = span.start
    while at < first and @reach(person, Span { start: at, end: first }) == at {
      at = max(at + 1m, @full_until(person, at)).round_down(1m)
    }

    first = min(first, at)
  }

  first
}

// Returns how far a search for room can skip from `at`. A period that's full has none, except in
// cover that the person already holds.
fn Ledger.full_until(self, person: Str, at: Moment) -> Moment {
  start = @period_over(person, at - @cap.period, at, @cap.limit - 1m) else return at
  var end = start + @cap.period
  for held in @near(person, at, at) {
    if held.start > at { end = min(end, held.start) }
  }

  end
}
