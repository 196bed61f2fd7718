// The paging server's schedule, and who it puts on call at each moment.

// An interval of time, which includes its start and not its end.
pub data Span { start: Moment, end: Moment } where start < end

pub fn Span.has(self, time: Moment) -> Bool { @start <= time < @end }

pub fn Span.length(self) -> Duration { @end - @start }

// Joins each span to the one before it, if they touch.
pub fn joined(spans: [Span]) -> List<Span> {
  var result = List<Span>()
  for span in spans {
    if edit result.last() is some(last) and last.end == span.start {
      last = Span { start: last.start, end: span.end }
    } else {
      result.push(span)
    }
  }

  result
}

pub type Role = primary | backup

pub fn Role.other(self) -> Role {
  match self {
    :primary => :backup
    :backup => :primary
  }
}

// One value for each role.
pub data ByRole<T> { primary: T, backup: T }

pub fn ByRole.of(self, role: Role) -> edit T {
  match role {
    :primary => @primary
    :backup => @backup
  }
}

// The people take one shift each, in turn. The first of them begins at `start`, and the pattern
// repeats before that as it does after, so there's no time that it leaves empty.
pub data Rotation { start: Moment, shift: Duration, people: List<Text> }
  where shift > 0s, people.size > 0

fn Rotation.shift_number(self, time: Moment) -> Int {
  (time - @start).micros().floor_div(@shift.micros())
}

pub fn Rotation.person_at(self, time: Moment) -> Str {
  @people[@shift_number(time).floor_mod(@people.size)]
}

// Returns the end of the shift that `time` is in.
pub fn Rotation.next_handoff(self, time: Moment) -> Moment {
  claim every later: Moment {
    if time < later { time < result }
  }

  claim every later: Moment {
    if time <= later < result { @shift_number(later) == @shift_number(time) }
  }

  @start + @shift * (@shift_number(time) + 1)
}

// `is_cover` marks an override that this command made. Any other was entered by hand.
pub data Override { role: Role, person: Text, span: Span, is_cover: Bool }

pub fn Override.applies(self, role: Role, time: Moment) -> Bool {
  @role == role and @span.has(time)
}

// Who holds a role, and why.
pub data Duty { person: Text, source: Source }
pub type Source = rotation | hand | cover

pub fn Override.duty(self) -> Duty {
  Duty { person: @person, source: if @is_cover { :cover } else { :hand } }
}

// The overrides are listed oldest first, and where they overlap, the newest wins.
pub data Schedule { rotations: ByRole<Rotation>, overrides: List<Override> = [] }

// Returns the position of the override that's in effect, or none if the rotation is.
pub fn Schedule.winner(self, role: Role, time: Moment) -> Size? {
  claim if result is some(at) {
    at < @overrides.size
      and @overrides[at].role == role
      and @overrides[at].span.start <= time < @overrides[at].span.end
  }

  claim every other, override in @overrides {
    if override.role == role and override.span.start <= time < override.span.end {
      result is some(at) and at >= other
    }
  }

  @overrides.find_last_where(override => override.applies(role, time))
}

// Returns who is really on call.
pub fn Schedule.duty(self, role: Role, time: Moment) -> Duty {
  claim if @winner(role, time) is some(at) {
    result.person == @overrides[at].person
      and if @overrides[at].is_cover { result.source is :cover } else { result.source is :hand }
  } else {
    result.source is :rotation
  }

  match @winner(role, time) {
    some(at) => @overrides[at].duty()
    none => Duty { person: @rotations.of(role).person_at(time), source: :rotation }
  }
}

pub fn Schedule.duties(self, time: Moment) -> ByRole<Duty> {
  ByRole { primary: @duty(:primary, time), backup: @duty(:backup, time) }
}

// Whether some cover's person is on call as cover in its role, at the moment that it starts.
pub fn Schedule.has_in_effect(self, cover: Override) -> Bool {
  @duty(cover.role, cover.span.start) == cover.duty()
}

pub fn people_covering(duties: ByRole<Duty>) -> List<Text> {
  Role.all.filter(role => duties.of(role).source is :cover).map(role => duties.of(role).person)
}

// Whether one person is both primary and backup.
pub fn is_clash(duties: ByRole<Duty>) -> Bool { duties.primary.person == duties.backup.person }

// Whether two people exchange roles.
pub fn is_swap(before: ByRole<Duty>, after: ByRole<Duty>) -> Bool {
  not is_clash(before)
    and after.primary.person == before.backup.person
    and after.backup.person == before.primary.person
}

// Returns the first moment after `time` at which a shift or an override starts or ends.
pub fn Schedule.next_change(self, time: Moment) -> Moment {
  claim result <= @rotations.primary.next_handoff(time)
  claim result <= @rotations.backup.next_handoff(time)
  claim every override in @overrides {
    not time < override.span.start < result and not time < override.span.end < result
  }

  var next = min(@rotations.primary.next_handoff(time), @rotations.backup.next_handoff(time))
  for override in @overrides {
    if time < override.span.start < next { next = override.span.start }
    if time < override.span.end < next { next = override.span.end }
  }

  next
}

pub proof fn duty_lasts(schedule: Schedule, role: Role, time: Moment, later: Moment) {
  require time <= later < schedule.next_change(time)
  claim schedule.duty(role, later) == schedule.duty(role, time)

  prove every override in schedule.overrides {
    override.applies(role, later) == override.applies(role, time)
  }
}

// Returns the schedule as it would be if this command had never run.
pub fn Schedule.without_cover(self) -> Schedule {
  claim result.rotations == @rotations
  claim every override: Override {
    result.overrides.has(override) == (@overrides.has(override) and not override.is_cover)
  }

  Schedule {
    rotations: @rotations,
    overrides: @overrides.filter(override => not override.is_cover),
  }
}

pub proof fn regular_lasts(schedule: Schedule, role: Role, time: Moment, later: Moment) {
  require time <= later < schedule.next_change(time)
  claim if schedule.without_cover() returns uncovered {
    uncovered.duty(role, later) == uncovered.duty(role, time)
  }

  // Each override that's left is one of the schedule's, so none starts or ends in between.
  prove if schedule.without_cover() returns uncovered {
    every override in uncovered.overrides {
      override.applies(role, later) == override.applies(role, time)
    }
  }
}

pub spec fn is_in_rotation(schedule: Schedule, person: Str) -> Bool {
  schedule.rotations.primary.people.has(person) or schedule.rotations.backup.people.has(person)
}

// Returns everyone who is in a rotation, by name. These are the people who can be asked to cover.
pub fn Schedule.team(self) -> List<Text> {
  claim every person: Text { result.has(person) == is_in_rotation(self, person) }

  Set.of(@rotations.primary.people + @rotations.backup.people).keys().sorted()
}

// One change, as the server makes it. `at` is a position in the overrides at that time.
pub type Write =
  | add(Override)              // becomes the newest
  | cut(at: Size, keep: Span)  // keeps its place in the order
  | remove(at: Size)

pub fn Schedule.apply(edit self, write: Write) {
  match write {
    :add(override) => @overrides.push(override)
    :cut(at, keep) => @overrides[at].span = keep
    :remove(at) => _ = @overrides.remove(at)
  }
}

pub fn applied(before: Schedule, write: Write) -> Schedule {
  var after = copy before
  after.apply(write)
  after
}

// Whether a write adds cover, or names cover that exists.
pub spec fn is_of_cover(write: Write, schedule: Schedule) -> Bool {
  match write {
    :add(added) => added.is_cover
    :cut(at, _) | :remove(at) => at < schedule.overrides.size and schedule.overrides[at].is_cover
  }
}
