// Adds up how long each person covers for.
import ./leave { Leave }
import ./schedule { Duty, Role, Schedule, Span }
import ./timeline { Slot }

// Whether a person holds a role as cover at one moment.
spec fn is_covering(schedule: Schedule, person: Str, role: Role, at: Moment) -> Bool {
  schedule.winner(role, at) is some(newest)
    and schedule.overrides[newest].is_cover
    and schedule.overrides[newest].person == person
}

// The microseconds from `start` up to `end` in which a person is on call as cover. Each is counted
// once for each role that they cover then, however many overrides say so.
pub spec fn time_on_cover(schedule: Schedule, person: Str, start: Moment, end: Moment) -> Int {
  decreases max(end.micros() - start.micros(), 0)
  claim result >= 0

  if end <= start { return 0 }
  time_on_cover(schedule, person, start, end - 1us) + roles_covered(schedule, person, end - 1us)
}

spec fn roles_covered(schedule: Schedule, person: Str, at: Moment) -> Int {
  (if is_covering(schedule, person, :primary, at) { 1 } else { 0 })
    + (if is_covering(schedule, person, :backup, at) { 1 } else { 0 })
}

// The microseconds that one duty adds to a person's tally.
pub spec fn credit(duty: Duty, span: Span, person: Str) -> Int {
  if duty.source is :cover and duty.person == person {
    span.end.micros() - span.start.micros()
  } else {
    0
  }
}

spec fn slot_credit(slot: Slot, person: Str) -> Int {
  credit(slot.current.primary, slot.span, person) + credit(slot.current.backup, slot.span, person)
}

// A Duration stops growing at about 36,000 years.
pub spec fn capped(micros: Int) -> Int { min(micros, 1 << 60) }

pub type Tally { by_person: Map<Text, Duration> = Map() }
  claim every _, total in @by_person { total >= 0s }

// This counts time on call, and not overrides. So cover counts once however many overrides hold it,
// and not at all where another override hides it.
pub fn within(schedule: Schedule, span: Span) -> Tally {
  claim every person: Text {
    result.of(person).micros() == capped(time_on_cover(schedule, person, span.start, span.end))
  }

  slots = timeline.survey(schedule, Leave {}, span)  // Leave makes no difference to the count.
  var total = Tally.new()
  for done, slot in slots {
    invariant every person: Text {
      total.of(person).micros() == capped(
        time_on_cover(
          schedule,
          person,
          span.start,
          if done == 0 { span.start } else { slots[done - 1].span.end },
        )
      )
    }

    invariant done == 0 or span.start <= slots[done - 1].span.end

    total.add(slot.current.primary, slot.span)
    total.add(slot.current.backup, slot.span)
    prove every person: Text {
      time_on_cover(schedule, person, span.start, slot.span.end)
        == time_on_cover(schedule, person, span.start, slot.span.start) + slot_credit(slot, person)
    } by {
      slot_adds_up(schedule, slot, person, slot.span.end)
      time_adds_up(schedule, person, span.start, slot.span.start, slot.span.end)
    }
  }

  total
}

pub fn Tally.new() -> Tally { Tally {} }

// Counts the duty if it's cover.
pub fn Tally.add(edit self, duty: Duty, span: Span) {
  claim every person: Text {
    @of(person).micros() == capped((old self).of(person).micros() + credit(duty, span, person))
  }

  if duty.source is :cover { @by_person.get_or_insert(duty.person, 0s) += span.length() }
}

pub fn Tally.of(self, person: Str) -> Duration { @by_person.get(person) else 0s }

pub fn Tally.people(self) -> List<Text> { @by_person.keys() }

// ## Lemmas

// However time is cut in two, each moment of cover falls on one side. So as the clock moves, cover
// passes from what's planned to what's served, and is never in both.
pub proof fn time_adds_up(
  schedule: Schedule,
  person: Str,
  start: Moment,
  middle: Moment,
  end: Moment,
) {
  require start <= middle <= end
  decreases end.micros() - middle.micros()
  claim time_on_cover(schedule, person, start, end)
    == time_on_cover(schedule, person, start, middle) + time_on_cover(schedule, person, middle, end)

  if middle < end { time_adds_up(schedule, person, start, middle, end - 1us) }
}

proof fn slot_adds_up(schedule: Schedule, slot: Slot, person: Str, end: Moment) {
  require slot.span.start <= end <= slot.span.end
  require every at: Moment {
    if slot.span.has(at) { timeline.is_true_at(slot, schedule, Leave {}, at) }
  }

  decreases end.micros() - slot.span.start.micros()
  claim time_on_cover(schedule, person, slot.span.start, end)
    == (if slot.current.primary.source is :cover and slot.current.primary.person == person {
      end.micros() - slot.span.start.micros()
    } else {
      0
    })
      + (if slot.current.backup.source is :cover and slot.current.backup.person == person {
        end.micros() - slot.span.start.micros()
      } else {
        0
      })

  if slot.span.start < end { slot_adds_up(schedule, slot, person, end - 1us) }
}
