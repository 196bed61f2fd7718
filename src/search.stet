// The rounds in which a plan under a cap is found, and the routes that lead to where they end.
import ./leave { Leave }
import ./ledger { Cap }
import ./routes { Route, carry_out, new_cover, route, stand_in_cover }
import ./schedule { Override, Schedule, Span, is_swap }
import ./substitutes { Assignment }
import ./timeline
import ./trades

// Under a cap, cover that passes on leaves its old holder with room for more, so a plan takes
// several rounds. Only where they end up is written.
pub data Search {
  start: Schedule,
  leave: Leave,
  window: Span,
  rest: Duration,
  cap: Cap,
  team: List<Text>,
}

// `given` is all of the cover that was handed out on the way to `goal`.
pub data Outcome { goal: Schedule, given: List<Override> = [] }

// Trades go ahead of other cover in this many rounds, and then wait until nothing else changes.
// Otherwise they could win the rest of the plan's room a minute at a time.
const max_early_trades = 6

// Hands out cover until nobody can take any more, and only then gives any role back to its regular.
pub fn Search.run(self, take outcome: Outcome, freed: [Override] = []) -> Outcome {
  var trades_made = 0
  loop {
    assignments = substitutes.assign(outcome.goal, @leave, @window, @rest, @cap, freed)
    var held = ledger.within(@start, timeline.history(@window), @cap)
    for each in assignments {
      for person in substitutes.people_kept(each.slot, @team) { held.add(person, each.slot.span) }
    }

    all = routes.with_stand_ins(assignments, @team, held)
    is_settled = all.all(each => each.planned == each.current)

    if is_settled or trades_made < max_early_trades {
      traded = trades.find(assignments, @leave, @team, held)
      if not traded.is_empty() {
        trades_made += 1
        outcome.goal.overrides += traded
        outcome.given += traded
        carry_out(edit outcome.goal, @routes_to(outcome))  // This joins up the parts.
        continue
      }
    }

    if is_settled { return outcome }
    given = stand_in_cover(all) + new_cover(all)
    carry_out(
      edit outcome.goal,
      if given.is_empty() { all } else { all.map(each => each.only_adding()) },
    )
    outcome.given += given
  }
}

// Returns routes that go straight to the goal. A swap's stand-in is someone who had that time on
// the way there, and so has room for it.
pub fn Search.routes_to(self, outcome: Outcome) -> List<Route> {
  on_the_way = Schedule { rotations: @start.rotations, overrides: outcome.given }
  var all = List<Route>(), start = @window.start
  while start < @window.end {
    next = min(@start.next_change(start), outcome.goal.next_change(start))
    span = Span { start, end: min(@window.end, min(next, on_the_way.next_change(start))) }
    (current, planned) = (@start.duties(start), outcome.goal.duties(start))
    if planned == current {
      // Most of the time is like this, and a survey of the leave is slow.
      all.push(Route { span, current, interim_backup: current.backup, planned })
    } else {
      stand_ins = outcome.given.filter(cover => cover.span.has(start)).map(cover => cover.person)
      for slot in timeline.survey(@start, @leave, span) {
        var found = route(Assignment { slot, planned }, stand_ins)
        if is_swap(current, found.planned) { found.after_swap = @cover_after(found, outcome) }
        all.push(found)
      }
    }

    start = span.end
  }

  all
}

// Returns the cover that a stand-in was given after a swap, if they haven't room for both at once.
fn Search.cover_after(self, swap: Route, outcome: Outcome) -> List<Override> {
  (person, goal) = (swap.interim_backup.person, outcome.goal)
  if ledger.around(goal, swap.span, @cap).reach(person, swap.span) == swap.span.end { return [] }
  last = outcome.given.find_last_where(cover => cover.span.has(swap.span.start))
    else panic("the stand-in was given this time")
  outcome.given[last + 1..].filter(
    cover => cover.person == person
      and @cap.is_near(cover.span, swap.span)
      and goal.duty(cover.role, cover.span.start) == cover.duty()
  )
}
