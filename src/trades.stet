// Finds cover that people can only pass to each other all at once, since under the cap each needs
// the room that they're giving up.
import ./drafts { keep_good_cover }
import ./leave { Leave }
import ./ledger { Cap, Ledger }
import ./named_cover { first_choice }
import ./schedule { Override, Role, Span, is_clash, joined, people_covering }
import ./substitutes { Assignment }
import ./timeline { Slot }

// Cover that's due to pass on, and who could take it if they had room.
data Handover {
  cover: Override,
  named: Text?,
  takers: List<Text>,
  other_role: Text,  // whom the plan would have in the other role
}

// One person's handovers that follow each other in a role. The group is stuck if the plan leaves
// them with any of it.
data HandoverGroup { parts: List<Handover>, is_stuck: Bool }

// Returns the new cover that makes up some trades, if the assignments leave any to be made. `held`
// has what the cap counted before those were planned.
pub fn find(
  assignments: [Assignment],
  leave: Leave,
  team: [Text],
  take held: Ledger,
) -> List<Override> {
  groups = handover_groups(assignments, leave, team)
  finished = trade(left_halfway(groups, held), held)
  if not finished.is_empty() { return finished }

  // The rest of the plan keeps its people, and whatever room they have to spare without a trade.
  for each in assignments {
    for person in people_covering(each.planned) { _ = held.add_what_fits(person, each.slot.span) }
  }

  var stuck = groups.filter(group => group.is_stuck)
  for edit group in stuck {
    for edit part in group.parts { part.takers.retain(person => person != part.other_role) }
  }

  among_all = trade(stuck.flat_map(group => group.parts), held)
  if not among_all.is_empty() { return among_all }

  // Two people's room may have gone to other groups, in a trade that then fell through.
  for at, one in stuck {
    for other in stuck[at + 1..] {
      if not is_wanted_by(one, other, held.cap) or not is_wanted_by(other, one, held.cap) {
        continue
      }

      given = trade(one.parts + other.parts, held)
      if not given.is_empty() { return given }
    }
  }

  []
}

// Returns the primary's and then the backup's, each in order of time.
fn handover_groups(assignments: [Assignment], leave: Leave, team: [Text]) -> List<HandoverGroup> {
  var found = List<HandoverGroup>()
  for role in Role.all {
    var last_holder: Text? = none
    for each in assignments {
      part = handover(each, role, leave, team) else {
        last_holder = none
        continue
      }

      if last_holder != part.cover.person {
        found.push(HandoverGroup { parts: [], is_stuck: false })
      }

      last_holder = part.cover.person
      edit group = found[found.size - 1]
      group.parts.push(part)
      if each.planned.of(role) == each.slot.current.of(role) { group.is_stuck = true }
    }
  }

  found
}

fn handover(assignment: Assignment, role: Role, leave: Leave, team: [Text]) -> Handover? {
  holder = assignment.slot.current.of(role)
  if holder.source is not :cover { return none }

  // The plan leaves a name out wherever its person had no room.
  var slot = copy assignment.slot
  slot.named.of(role) = leave.substitute_for(slot.regular.of(role).person, slot.span.start)
  takers = takers_of(slot, role, team)
  if takers.is_empty() { return none }
  Handover {
    cover: Override { role, person: holder.person, span: slot.span, is_cover: true },
    named: takers.first_where(person => slot.named.of(role) == person),
    takers,
    other_role: assignment.planned.of(role.other()).person,
  }
}

// Returns those who should relieve a role's substitute, if they have room. That's anyone who is
// free if the substitute is busy, and otherwise only the named person.
fn takers_of(slot: Slot, role: Role, team: [Text]) -> List<Text> {
  draft = keep_good_cover(slot, team)
  is_busy = draft.has_busy_holder(role, team)
  if is_clash(slot.current) or not (is_busy or draft.duties.of(role) == slot.current.of(role)) {
    return []
  }

  named = first_choice(slot, role, team)
  other = slot.current.of(role.other()).person
  team.filter(person => (is_busy or named == person) and draft.is_free(person) and person != other)
}

// A trade that's stopped halfway leaves someone over the cap, and the room that would mend that
// mustn't go to other cover. Returns what they're stuck with, and all that would make room for it.
fn left_halfway(groups: [HandoverGroup], kept: Ledger) -> List<Handover> {
  var needed = groups.filter(each => each.is_stuck and each.parts.any(part => part.is_over(kept)))
  var done = 0
  while done < needed.size {
    for other in groups {
      if is_wanted_by(needed[done], other, kept.cap) { _ = needed.push_unique(other) }
    }

    done += 1
  }

  needed.flat_map(group => group.parts)
}

fn Handover.is_over(self, held: Ledger) -> Bool { held.is_over(@cover.person, @cover.span) }

// Whether the holder of `other` could use its room for some of `one`.
fn is_wanted_by(one: HandoverGroup, other: HandoverGroup, cap: Cap) -> Bool {
  one.parts.any(
    part => other.parts.any(
      theirs => cap.is_near(part.cover.span, theirs.cover.span)
        and part.takers.has(theirs.cover.person)
    )
  )
}

// Supposes that all of the cover passes on, and hands it out. Then it tries again without whatever
// didn't, until the rest does.
fn trade(take offered: List<Handover>, held: Ledger) -> List<Override> {
  offered.sort_by(each => each.named is none)
  while not offered.is_empty() {
    var after = copy held, given = List<Override>(), taken = List<Handover>()
    for each in offered { after.remove(each.cover.person, each.cover.span) }
    for each in offered {
      parts = hand_out(each, given, edit after)
      for span in joined(parts.map(part => part.span)) {
        taken.push(Handover { ..each, cover: Override { ..each.cover, span } })
      }

      given += parts
    }

    // Someone is only trading if they take cover in return, or come back within the cap. Nobody
    // else's cover may use up the room.
    traded = offered.filter(
      each => (each.is_over(held) and not each.is_over(after))
        or given.any(
          cover => cover.person == each.cover.person
            and held.cap.is_near(cover.span, each.cover.span)
        )
    )
    if traded == offered and taken == offered { return given }
    offered = if traded == offered { taken } else { traded }
  }

  []
}

// Gives each part to the named person if they have room, or else to whoever can take the most of
// it. Those who have just been `given` the other role are left out.
fn hand_out(handover: Handover, given: [Override], edit held: Ledger) -> List<Override> {
  whole = handover.cover.span
  takers = handover.takers.filter(
    person => not given.any(
      cover => cover.span.start < whole.end
        and whole.start < cover.span.end
        and cover.person == person
    )
  )
  var parts = List<Override>(), start = whole.start
  while start < whole.end {
    left = Span { start, end: whole.end }
    able = takers.filter(each => held.reach(each, left) > start)
    person = able.min_by(each => (handover.named != each, left.end - held.reach(each, left))) else {
      start = held.first_room(takers, left)
      continue
    }

    // What's left over is at least a minute, or a trade could shrink by a microsecond at each try.
    reach = held.reach(person, left)
    end = if reach == whole.end { reach } else { min(reach, whole.end - 1m) }
    if end <= start { break }
    span = Span { start, end }
    held.add(person, span)
    parts.push(Override { ..handover.cover, person, span })
    start = end
  }

  parts
}
