// Works out where each slot should end up. That takes one pass without a cap, and a search with
// one.
import ./leave { Absence, Leave }
import ./ledger { Cap }
import ./routes { Route, can_stand_in, carry_out, new_cover, route, stand_in_cover }
import ./schedule { Override, Role, Schedule, Span, is_swap, joined }
import ./substitutes { Assignment, people_covering }
import ./timeline { Slot }
import ./trades

// What a run knows when it plans again halfway through a trade: the goal of its last plan, and the
// cover that it has given.
pub data Unfinished { goal: Schedule, given: List<Override> }

// Returns routes that fill `window`, in order.
pub fn plan(
  schedule: Schedule,
  leave: Leave,
  window: Span,
  rest: Duration,
  cap: Cap?,
  unfinished: Unfinished?,
) -> List<Route> {
  team = schedule.team()
  limit =
    cap else return substitutes.assign(schedule, leave, window, rest).map(each => route(each, team))

  var search = Search { start: schedule, leave, window, rest, cap: limit, team }
  earlier = unfinished else return search.routes_to(search.with_names_first())
  outcome = search.resumed(earlier.goal) else search.with_names_first()

  // What the run gave but no longer fits passes on if it can, just as if its holder were busy.
  search.leave.busy += search.excess(outcome.goal, earlier.given)
  search.routes_to(search.run(outcome))
}

// Under a cap, cover that passes on leaves its old holder with room for more, so a plan takes
// several rounds. Only where they end up is written.
data Search {
  start: Schedule,
  leave: Leave,
  window: Span,
  rest: Duration,
  cap: Cap,
  team: List<Text>,
}

// `given` is all of the cover that was handed out on the way to `goal`.
data Outcome { goal: Schedule, given: List<Override> = [] }

// Goes on from an earlier goal, since a fresh plan might give a trade's room to other cover.
// Returns none if what's left of it no longer fits the cap.
fn Search.resumed(self, earlier: Schedule) -> Outcome? {
  (old_regulars, regulars) = (earlier.without_cover(), @start.without_cover())
  var all = @routes_to(Outcome { goal: earlier }), goal = copy @start
  for edit each in all {
    // Other people and other runs may have changed the schedule since.
    at = each.span.start
    is_still_good = old_regulars.duties(at) == regulars.duties(at)
      and new_cover([each]).all(
        cover => @team.has(cover.person)
          and @leave.is_available(cover.person, at)
          and regulars.duty(cover.role, at).source is :rotation
      )
    if not is_still_good { each.planned = each.current }
  }

  carry_out(edit goal, all)
  held = ledger.around(goal, @window, @cap)
  if new_cover(all).any(cover => held.is_over(cover.person, cover.span)) { return none }
  @run(Outcome { goal })
}

// Returns the end of any `given` cover that's still to come, from where it passes the cap.
fn Search.excess(self, goal: Schedule, given: [Override]) -> List<Absence> {
  var held = ledger.around(goal, @window, @cap), found = List<Absence>()
  for cover in given.filter(each => each.span.end > @window.start) {
    (person, span) =
      (cover.person, Span { ..cover.span, start: max(cover.span.start, @window.start) })
    if goal.duty(cover.role, span.start) != cover.duty() or not held.is_over(person, span) {
      continue
    }

    held.remove(person, span)
    reach = held.add_what_fits(person, span)
    if reach < span.end {
      found.push(Absence { person, span: Span { ..span, start: reach } })
    }
  }

  found
}

// Gives the room that a plan frees to named cover first. Which cover passes on is only known at the
// end, so this supposes that all that's due to will, and starts again with whatever really did.
fn Search.with_names_first(self) -> Outcome {
  // A rerun always stops here, and so can't come on a different plan.
  plain = @run(Outcome { goal: @start })
  naming = @leave.absences.filter(absence => absence.substitute is not none)
  if naming.is_empty() or plain.given.is_empty() { return plain }

  var due = List<Override>()
  for slot in timeline.survey(@start, @leave, @window) {
    for role in Role.all {
      person = slot.current.of(role).person
      if substitutes.is_due_to_pass(slot, role, @team)
          and naming.any(row => @cap.is_near(row.span, slot.span) and row.substitute == person) {
        due.push(Override { role, person, span: slot.span, is_cover: true })
      }
    }
  }

  if due.all(cover => parts_gone(cover, plain.goal).is_empty()) { return plain }

  var freed = copy due, tries = 0
  loop {
    outcome = @run(Outcome { goal: @start }, freed)
    tries += 1
    gone = if tries < max_tries {
      due.flat_map(cover => parts_gone(cover, outcome.goal))
    } else {
      freed.filter(cover => parts_gone(cover, outcome.goal) == [cover])
    }

    if gone == freed { return @uncrowded(outcome) }
    freed = gone
  }
}

// The tries can go in circles, or a minute at a time. After this many, each only supposes less.
const max_tries = 6

// If a plan freed more than it supposed, some of that room may have gone to unnamed cover. This
// takes that back from anyone whose named cover it crowds out.
fn Search.uncrowded(self, take outcome: Outcome) -> Outcome {
  for _ in 0..max_tries {
    all = @routes_to(outcome)
    spare = @spare_cover(all)
    person = @crowded_out(outcome.goal, spare) else break
    theirs = spare.filter(cover => cover.person == person)
    carry_out(edit outcome.goal, all.map(each => each.without(theirs)))
    outcome = @run(outcome)
  }

  outcome
}

// Returns the new cover that isn't named, and that could be left as it was at the start.
fn Search.spare_cover(self, all: [Route]) -> List<Override> {
  var held = ledger.around(@start, @window, @cap), spare = List<Override>()
  for cover in new_cover(all) { held.add(cover.person, cover.span) }
  regulars = @start.without_cover()
  for each in all {
    for cover in new_cover([each]) {
      (was, at) = (each.current.of(cover.role), each.span.start)
      is_named = @leave.substitute_for(regulars.duty(cover.role, at).person, at) == cover.person
      had_to_pass = was.person == each.planned.of(cover.role.other()).person
        or (was.source is :cover and held.is_over(was.person, each.span))
      if not is_named and not had_to_pass { spare.push(cover) }
    }
  }

  spare
}

// Returns someone who would have room for more named cover, but for their `spare` cover.
fn Search.crowded_out(self, goal: Schedule, spare: [Override]) -> Text? {
  var held = ledger.around(goal, @window, @cap)
  for cover in spare { held.remove(cover.person, cover.span) }
  for slot in timeline.survey(goal, @leave, @window) {
    for role in Role.all {
      person = substitutes.first_choice(slot, role, @team) else continue
      if can_stand_in(slot, person) and held.first_room([person], slot.span) < slot.span.end {
        return person
      }
    }
  }

  none
}

// Returns the parts of some cover in which `goal` doesn't have its person covering.
fn parts_gone(cover: Override, goal: Schedule) -> List<Override> {
  var parts = List<Span>(), start = cover.span.start
  while start < cover.span.end {
    end = min(goal.next_change(start), cover.span.end)
    if not people_covering(goal.duties(start)).has(cover.person) { parts.push(Span { start, end }) }
    start = end
  }

  joined(parts).map(span => Override { ..cover, span })
}

// Hands out cover until nobody can take any more, and only then gives any role back to its regular.
fn Search.run(self, take outcome: Outcome, freed: [Override] = []) -> Outcome {
  var trades_made = 0
  loop {
    assignments = substitutes.assign(outcome.goal, @leave, @window, @rest, @cap, freed)
    var held = ledger.within(@start, timeline.history(@window), @cap)
    for each in assignments {
      for person in substitutes.people_kept(each.slot, @team) { held.add(person, each.slot.span) }
    }

    all = routes.with_stand_ins(assignments, @team, held)
    is_settled = all.all(each => each.planned == each.current)

    // Trades go first, but not for ever, or they could win the plan's room a minute at a time.
    if is_settled or trades_made < max_tries {
      traded = trades.find(assignments, @leave, @team, held)
      if not traded.is_empty() {
        trades_made += 1
        outcome.goal.overrides += traded
        outcome.given += traded
        carry_out(edit outcome.goal, @routes_to(outcome))  // This joins up the parts.
        continue
      }
    }

    if is_settled { return outcome }
    given = stand_in_cover(all) + new_cover(all)
    carry_out(
      edit outcome.goal,
      if given.is_empty() { all } else { all.map(each => each.only_adding()) },
    )
    outcome.given += given
  }
}

// Returns routes that go straight to the goal. A swap's stand-in is someone who had that time on
// the way there, and so has room for it.
fn Search.routes_to(self, outcome: Outcome) -> List<Route> {
  on_the_way = Schedule { rotations: @start.rotations, overrides: outcome.given }
  var all = List<Route>(), start = @window.start
  while start < @window.end {
    next = min(@start.next_change(start), outcome.goal.next_change(start))
    span = Span { start, end: min(@window.end, min(next, on_the_way.next_change(start))) }
    (current, planned) = (@start.duties(start), outcome.goal.duties(start))
    if planned == current {
      // Most of the time is like this, and a survey of the leave is slow.
      all.push(Route { span, current, interim_backup: current.backup, planned })
    } else {
      stand_ins = outcome.given.filter(cover => cover.span.has(start)).map(cover => cover.person)
      for slot in timeline.survey(@start, @leave, span) {
        var found = route(Assignment { slot, planned }, stand_ins)
        if is_swap(current, found.planned) { found.after_swap = @cover_after(found, outcome) }
        all.push(found)
      }
    }

    start = span.end
  }

  all
}

// Returns the cover that a stand-in was given after a swap, if they haven't room for both at once.
fn Search.cover_after(self, swap: Route, outcome: Outcome) -> List<Override> {
  (person, goal) = (swap.interim_backup.person, outcome.goal)
  if ledger.around(goal, swap.span, @cap).reach(person, swap.span) == swap.span.end { return [] }
  last = outcome.given.find_last_where(cover => cover.span.has(swap.span.start))
    else panic("the stand-in was given this time")
  outcome.given[last + 1..].filter(
    cover => cover.person == person
      and @cap.is_near(cover.span, swap.span)
      and goal.duty(cover.role, cover.span.start) == cover.duty()
  )
}
