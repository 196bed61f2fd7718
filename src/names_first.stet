// One rule of a plan under a cap: the room that the plan frees for someone goes to the cover that
// they're named for, ahead of any other.
import ./drafts { keep_good_cover }
import ./leave { Absence }
import ./ledger
import ./named_cover { first_choice, prefer_named }
import ./routes { Route, can_stand_in, carry_out, new_cover }
import ./schedule { Override, Role, Schedule, Span, joined, people_covering }
import ./search { Proposal, Search }
import ./timeline { Slot }

// Guesses at what a plan frees can go in circles, or a minute at a time. After this many, each one
// only drops cover from the one before.
const max_fresh_guesses = 6

// Cover that's taken back is handed out again, and may crowd out a name again. After this many
// times, the plan stands as it is.
const max_take_backs = 6

// Searches from the start. Cover counts toward its holder's cap until it has passed on, so a plain
// search can pass over their name for want of room, and then give that room to other cover.
pub fn propose(search: Search) -> Proposal {
  plain = search.complete(Proposal { goal: search.start })
  naming = search.leave.absences.filter(absence => absence.substitute is not none)

  // A rerun always stops here, and so can't come on a different plan.
  if naming.is_empty() or plain.handed_out.is_empty() { return plain }

  due = due_to_pass(search, naming)
  if due.all(cover => parts_gone(cover, plain.goal).is_empty()) { return plain }
  uncrowded(search, with_freed_room(search, due))
}

// ## Giving names the room in advance

// Returns the cover that's due to pass on, and whose room its holder may need for one of the rows
// that name them.
fn due_to_pass(search: Search, naming: [Absence]) -> List<Override> {
  var due = List<Override>()
  for slot in timeline.survey(search.start, search.leave, search.window) {
    for role in Role.all {
      person = slot.current.of(role).person
      if is_due_to_pass(slot, role, search.team)
          and naming.any(
            row => search.cap.is_near(row.span, slot.span) and row.substitute == person
          ) {
        due.push(Override { role, person, span: slot.span, is_cover: true })
      }
    }
  }

  due
}

// Whether a role's cover counts toward its holder's cap, though it would go if others had room.
fn is_due_to_pass(slot: Slot, role: Role, team: [Text]) -> Bool {
  held = slot.current.of(role)
  held.source is :cover
    and Role.all.all(either => prefer_named(slot, team).duties.of(either) != held)
    and keep_good_cover(slot, team).people_counted(team).has(held.person)
}

// Which cover passes on is only known at the end of a search. So this guesses that all that's `due`
// will, and searches again with whatever really did, until a guess is right. That ends, since the
// later guesses only get shorter.
fn with_freed_room(search: Search, due: [Override]) -> Proposal {
  var freed = copy due, guesses = 0
  loop {
    proposal = search.complete(Proposal { goal: search.start }, freed)
    guesses += 1
    gone = if guesses < max_fresh_guesses {
      due.flat_map(cover => parts_gone(cover, proposal.goal))
    } else {
      freed.filter(cover => parts_gone(cover, proposal.goal) == [cover])
    }

    if gone == freed { return proposal }
    freed = gone
  }
}

// Returns the parts of some cover in which `goal` doesn't have its person covering.
fn parts_gone(cover: Override, goal: Schedule) -> List<Override> {
  var parts = List<Span>(), start = cover.span.start
  while start < cover.span.end {
    end = min(goal.next_change(start), cover.span.end)
    if not people_covering(goal.duties(start)).has(cover.person) { parts.push(Span { start, end }) }
    start = end
  }

  joined(parts).map(span => Override { ..cover, span })
}

// ## Taking back room that went to other cover

// If a plan freed more than was guessed, some of that room may have gone to unnamed cover. This
// takes that back from anyone whose named cover it crowds out.
fn uncrowded(search: Search, take proposal: Proposal) -> Proposal {
  for _ in 0..max_take_backs {
    routes = search.routes_to(proposal)
    spare = spare_cover(search, routes)
    person = crowded_out(search, proposal.goal, spare) else break
    theirs = spare.filter(cover => cover.person == person)
    carry_out(edit proposal.goal, routes.map(each => each.without(theirs)))
    proposal = search.complete(proposal)
  }

  proposal
}

// Returns the new cover that isn't named, and that could be left as it was at the start.
fn spare_cover(search: Search, routes: [Route]) -> List<Override> {
  var held = ledger.around(search.start, search.window, search.cap), spare = List<Override>()
  for cover in new_cover(routes) { held.add(cover.person, cover.span) }
  regulars = search.start.without_cover()
  for each in routes {
    for cover in new_cover([each]) {
      (was, at) = (each.current.of(cover.role), each.span.start)
      is_named =
        search.leave.substitute_for(regulars.duty(cover.role, at).person, at) == cover.person
      had_to_pass = was.person == each.planned.of(cover.role.other()).person
        or (was.source is :cover and held.is_over(was.person, each.span))
      if not is_named and not had_to_pass { spare.push(cover) }
    }
  }

  spare
}

// Returns someone who would have room for more named cover, but for their `spare` cover.
fn crowded_out(search: Search, goal: Schedule, spare: [Override]) -> Text? {
  var held = ledger.around(goal, search.window, search.cap)
  for cover in spare { held.remove(cover.person, cover.span) }
  for slot in timeline.survey(goal, search.leave, search.window) {
    for role in Role.all {
      person = first_choice(slot, role, search.team) else continue
      if can_stand_in(slot, person) and held.first_room([person], slot.span) < slot.span.end {
        return person
      }
    }
  }

  none
}
