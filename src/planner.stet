// Works out where each slot should end up. That takes one pass without a cap, and a search with
// one.
import ./leave { Leave }
import ./ledger { Cap }
import ./names_first
import ./resuming { Unfinished }
import ./routes { Route, route }
import ./schedule { Schedule, Span }
import ./search { Search }
import ./substitutes

// Returns routes that fill `window`, in order.
pub fn plan(
  schedule: Schedule,
  leave: Leave,
  window: Span,
  rest: Duration,
  cap: Cap?,
  unfinished: Unfinished?,
) -> List<Route> {
  team = schedule.team()
  limit =
    cap else return substitutes.assign(schedule, leave, window, rest).map(each => route(each, team))

  var search = Search { start: schedule, leave, window, rest, cap: limit, team }
  earlier = unfinished else return search.routes_to(names_first.propose(search))
  outcome = resuming.propose(search, earlier.goal) else names_first.propose(search)

  // What the run gave but no longer fits passes on if it can, just as if its holder were busy.
  search.leave.busy += resuming.excess(search, outcome.goal, earlier.given)
  search.routes_to(search.run(outcome))
}
