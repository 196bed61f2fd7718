// Planning again halfway through a trade, as a run does after a lost reply or once the clock has
// moved on.
import ./leave { Absence }
import ./ledger
import ./names_first
import ./routes { Route, carry_out, new_cover }
import ./schedule { Override, Schedule, Span }
import ./search { Proposal, Search }

// What a run knows when it plans again halfway through a trade: the goal of its last plan, and the
// cover that it has given.
pub data Unfinished { goal: Schedule, given: List<Override> }

// Returns routes that finish the trade if they can, and pass on whatever no longer fits the cap.
pub fn finish_trade(take search: Search, earlier: Unfinished) -> List<Route> {
  proposal = toward_goal(search, earlier.goal) else names_first.propose(search)

  // What the run gave but no longer fits passes on if it can, just as if its holder were busy.
  search.leave.busy += excess(search, proposal.goal, earlier.given)
  search.routes_to(search.complete(proposal))
}

// Goes on from an earlier goal, since a fresh plan might give a trade's room to other cover.
// Returns none if what's left of it no longer fits the cap.
fn toward_goal(search: Search, earlier: Schedule) -> Proposal? {
  (old_regulars, regulars) = (earlier.without_cover(), search.start.without_cover())
  var routes = search.routes_to(Proposal { goal: earlier }), goal = copy search.start
  for edit each in routes {
    // Other people and other runs may have changed the schedule since.
    at = each.span.start
    is_still_good = old_regulars.duties(at) == regulars.duties(at)
      and new_cover([each]).all(
        cover => search.team.has(cover.person)
          and search.leave.is_available(cover.person, at)
          and regulars.duty(cover.role, at).source is :rotation
      )
    if not is_still_good { each.planned = each.current }
  }

  carry_out(edit goal, routes)
  held = ledger.around(goal, search.window, search.cap)
  if new_cover(routes).any(cover => held.is_over(cover.person, cover.span)) { return none }
  search.complete(Proposal { goal })
}

// Returns the end of any `given` cover that's still to come, from where it passes the cap.
fn excess(search: Search, goal: Schedule, given: [Override]) -> List<Absence> {
  var held = ledger.around(goal, search.window, search.cap), found = List<Absence>()
  for cover in given.filter(each => each.span.end > search.window.start) {
    (person, span) =
      (cover.person, Span { ..cover.span, start: max(cover.span.start, search.window.start) })
    if goal.duty(cover.role, span.start) != cover.duty() or not held.is_over(person, span) {
      continue
    }

    held.remove(person, span)
    reach = held.add_what_fits(person, span)
    if reach < span.end {
      found.push(Absence { person, span: Span { ..span, start: reach } })
    }
  }

  found
}
