// Cuts time into slots within which nothing changes, and adds up the cover in them.
import ./leave { Leave }
import ./schedule { ByRole, Duty, Role, Schedule, Span }

// Cover counts toward someone's tally for this long. Without a limit, a newcomer would be given all
// of the cover until they had caught up with years of it.
pub const history_days = 90

pub data Slot {
  span: Span,
  away: List<Text>,
  current: ByRole<Duty>,
  regular: ByRole<Duty>,  // who would be on call without any cover
}

// Returns slots that fill `span`, in order.
pub fn survey(schedule: Schedule, leave: Leave, span: Span) -> List<Slot> {
  uncovered = schedule.without_cover()
  var slots = List<Slot>(), start = span.start
  while start < span.end {
    end = leave.next_change(start, limit: min(schedule.next_change(start), span.end))
    slots.push(Slot {
      span: Span { start, end },
      away: leave.people_away(start),
      current: schedule.duties(start),
      regular: uncovered.duties(start),
    })

    start = end
  }

  slots
}

// Returns the time that a run may change. It begins with the current minute, and looks `days`
// ahead. It goes on to the end of that primary shift, or a daily run would hand out the shift a day
// at a time. It also takes in all of the cover that exists, in case that's no longer needed.
pub fn window(schedule: Schedule, now: Moment, days: Size) -> Span {
  start = now.round_down(1m)
  var end = schedule.rotations.primary.next_handoff(start + 24h * days)
  for override in schedule.overrides {
    if override.is_cover { end = max(end, override.span.end) }
  }

  Span { start, end }
}

// Returns the part of the past that counts toward the tallies.
pub fn history(window: Span) -> Span {
  Span { start: window.start - 24h * history_days, end: window.start }
}

// How long each person covers for.
pub type Tally { by_person: Map<Text, Duration> = Map() }

// This counts time on call, and not overrides. So cover counts once however many overrides hold it,
// and not at all where another override hides it.
pub fn tally(slots: [Slot]) -> Tally {
  var total = Tally.new()
  for slot in slots {
    for role in Role.all { total.add(slot.current.of(role), slot.span) }
  }

  total
}

pub fn Tally.new() -> Tally { Tally {} }

// Counts the duty if it's cover.
pub fn Tally.add(edit self, duty: Duty, span: Span) {
  if duty.source is :cover { @by_person.get_or_insert(duty.person, 0s) += span.length() }
}

pub fn Tally.of(self, person: Str) -> Duration { @by_person.get(person) else 0s }

pub fn Tally.people(self) -> List<Text> { @by_person.keys() }
