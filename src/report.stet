// What the command prints. Times are shown in the team's time zone.
import printf
import unicode
import zone
import ./leave { Leave }
import ./ledger { Cap, Ledger }
import ./schedule { Duty, Override, Role, Schedule, Span, Write, is_clash }
import ./tally { Tally, capped, time_on_cover }
import ./timeline { Slot }

// Describes a write that's about to be applied to `schedule`.
pub fn change(schedule: Schedule, write: Write, team_zone: zone.Zone) -> Text {
  line = match write {
    :add(cover) => "Add {describe(cover, team_zone)}"
    :cut(at, keep) =>
      "Cut {describe(schedule.overrides[at], team_zone)}, keeping {times(keep, team_zone)}"
    :remove(at) => "Remove {describe(schedule.overrides[at], team_zone)}"
  }

  printf.replace_control_chars(line)
}

fn describe(cover: Override, team_zone: zone.Zone) -> Text {
  "{cover.person} as {cover.role.name}, {times(cover.span, team_zone)}"
}

fn times(span: Span, team_zone: zone.Zone) -> Text {
  "{local_time(span.start, team_zone)} to {local_time(span.end, team_zone)}"
}

// The zone's abbreviation tells apart the two times that look alike when the clocks go back.
fn local_time(at: Moment, team_zone: zone.Zone) -> Text {
  team_zone.format(if at.round_down(1m) == at { "%a %F %H:%M %Z" } else { "%a %F %T %Z" }, at)
}

pub data Summary { text: Text, needs_attention: Bool }

// Returns the timeline, the tallies, the names that were passed over, and anything that a person
// still has to sort out.
pub fn summary(
  schedule: Schedule,
  leave: Leave,
  window: Span,
  team_zone: zone.Zone,
  cap: Cap? = none,
) -> Summary {
  // The two columns meet at the start of the window, so no moment is in both.
  claim before tally_table(_, served, to_come) {
    every person: Text {
      served.of(person).micros()
          == capped(time_on_cover(schedule, person, window.start - 24h * 90, window.start))
        and to_come.of(person).micros()
          == capped(time_on_cover(schedule, person, window.start, window.end))
    }
  }

  slots = timeline.survey(schedule, leave, window)
  served = tally.within(schedule, timeline.history(window))
  to_come = tally.within(schedule, window)
  var text = "Timeline\n{timeline_table(slots, team_zone)}"
  if leave.absences.any(absence => absence.span.end > window.end) {
    text.add("Leave after {local_time(window.end, team_zone)} is left for a later run.\n")
  }

  text.add("\nCover\n{tally_table(schedule.team(), served, to_come)}")
  names = passed_over(slots, team_zone)
  if not names.is_empty() {
    text.add("\nNamed, but not covering\n{unicode.format_table(names, [])}")
  }

  held = cap.map(each => ledger.around(schedule, window, each))
  rows = problems(slots, schedule.team(), held, team_zone)
  if not rows.is_empty() {
    text.add("\nNeeds attention\n{unicode.format_table(rows, [])}")
  }

  Summary { text, needs_attention: not rows.is_empty() }
}

// Returns a row's first two cells, which say when a run of slots starts and ends.
fn from_and_to(run: [Slot], team_zone: zone.Zone) -> List<Text> {
  [local_time(run[0].span.start, team_zone), local_time(run[run.size - 1].span.end, team_zone)]
}

fn timeline_table(slots: [Slot], team_zone: zone.Zone) -> Text {
  var rows: List<List<Text>> = [["From", "To", "Primary", "Backup"]]
  for run in slots.chunks_by(slot => (label(slot, :primary), label(slot, :backup))) {
    rows.push(from_and_to(run, team_zone) + [label(run[0], :primary), label(run[0], :backup)])
  }

  unicode.format_table(rows, [])
}

fn label(slot: Slot, role: Role) -> Text {
  duty = slot.current.of(role)
  why = match duty.source {
    :rotation => ""
    :hand => " (by hand)"
    :cover => " (for {slot.regular.of(role).person})"
  }

  "{duty.person}{why}{if slot.away.has(duty.person) { " ON LEAVE" } else { "" }}"
}

fn tally_table(team: [Text], served: Tally, to_come: Tally) -> Text {
  var rows: List<List<Text>> = [["Person", "Last {timeline.history_days} days", "Planned", "Total"]]
  for person in Set.of(team + served.people() + to_come.people()).keys().sorted() {
    (before, after) = (served.of(person), to_come.of(person))
    rows.push([person, hours_text(before), hours_text(after), hours_text(before + after)])
  }

  unicode.format_table(rows, [:left, :right, :right, :right])
}

fn hours_text(length: Duration) -> Text { "{length / 1h}h{(length / 1m % 60).zero_pad(2)}" }

// The rows are in order of start, with the primary first on a tie.
fn passed_over(slots: [Slot], team_zone: zone.Zone) -> List<List<Text>> {
  var rows = List<(Moment, List<Text>)>()
  for role in Role.all {
    for run in slots.chunks_by(slot => passed_over_in(slot, role)) {
      words = passed_over_in(run[0], role) else continue
      rows.push((run[0].span.start, from_and_to(run, team_zone) + [words]))
    }
  }

  rows.sorted_by(((start, _)) => start).map(((_, cells)) => cells)
}

fn passed_over_in(slot: Slot, role: Role) -> Text? {
  named = try slot.named.of(role)
  (duty, regular) = (slot.current.of(role), slot.regular.of(role))
  if regular.source is not :rotation or duty.source is not :cover or duty.person == named {
    return none
  }

  "{named} is named for {regular.person}, but {duty.person} is covering {role.name}"
}

fn problems(
  slots: [Slot],
  team: [Text],
  ledger: Ledger?,
  team_zone: zone.Zone,
) -> List<List<Text>> {
  var rows = List<List<Text>>()
  for run in slots.chunks_by(slot => problems_in(slot, team, ledger)) {
    for problem in problems_in(run[0], team, ledger) {
      rows.push(from_and_to(run, team_zone) + [problem])
    }
  }

  rows
}

fn problems_in(slot: Slot, team: [Text], ledger: Ledger?) -> List<Text> {
  var found = List<Text>()
  if is_clash(slot.current) {
    found.push("{slot.current.primary.person} is both primary and backup")
  }

  for role in Role.all {
    duty = slot.current.of(role)
    if slot.away.has(duty.person) {
      reason = why_not_covered(slot, duty, team, has_cap: ledger is not none)
      found.push("{duty.person} is {role.name} while on leave, {reason}")
    } else if why_cover_should_go(slot, role, team) is some(why) {
      found.push("{duty.person} is still {role.name}, though {why}, so that nobody has both roles")
    }

    if duty.source is not :cover { continue }
    if slot.busy.has(duty.person) and not slot.away.has(duty.person) {
      found.push("{duty.person} is covering {role.name} while busy")
    }

    if ledger is some(held) and held.is_over(duty.person, slot.span) {
      found.push("{duty.person} is covering {role.name} over the cap")
    }
  }

  found
}

fn why_not_covered(slot: Slot, duty: Duty, team: [Text], has_cap: Bool) -> Text {
  if duty.source is :hand { return "by an override entered by hand" }
  if is_clash(slot.regular) and Role.all.all(role => slot.regular.of(role).source is :hand) {
    return "since overrides entered by hand would give {slot.regular.primary.person} both roles"
  }

  // The plan is finished, so someone who could cover and isn't busy has to be at the cap.
  is_anyone_held_back = team.any(
    person => not slot.away.has(person)
      and Role.all.all(role => slot.current.of(role).person != person)
      and (has_cap or slot.busy.has(person))
  )
  if is_anyone_held_back { "and nobody is free within their limits" } else { "and nobody is free" }
}

fn why_cover_should_go(slot: Slot, role: Role, team: [Text]) -> Text? {
  (duty, regular) = (slot.current.of(role), slot.regular.of(role))
  if duty.source is not :cover { return none }
  if regular.source is :hand { return "{regular.person} was entered by hand" }
  if not slot.away.has(regular.person) and not is_clash(slot.regular) {
    return "{regular.person} isn't on leave"
  }

  if team.has(duty.person) { none } else { "in neither rotation" }
}
