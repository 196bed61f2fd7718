// Works out where each slot should end up. Without a cap, that's one call of `substitutes.assign`.
//
// Under a cap, it's a search, and only where the search ends is written:
// - search.stet repeats `assign` in rounds, until nothing more can change.
// - trades.stet finds the cover that people can only pass to each other all at once. A round makes
//   either trades or other changes.
// - names_first.stet searches again, if the plan frees room that named cover may need.
// - resuming.stet goes on from the last plan instead, if a run is halfway through a trade.
import ./leave { Leave }
import ./ledger { Cap }
import ./names_first
import ./resuming { Progress }
import ./routes { Course, route }
import ./schedule { Schedule, Span }
import ./search { Search }
import ./substitutes

// `resume_from` is only for a run that's halfway through a trade.
pub fn plan(
  schedule: Schedule,
  leave: Leave,
  window: Span,
  rest: Duration,
  cap: Cap?,
  resume_from: Progress?,
) -> Course {
  team = schedule.team()
  limit = cap else {
    assignments = substitutes.assign(schedule, leave, window, rest)
    return Course { routes: assignments.map(each => route(each, team)) }
  }

  search = Search { start: schedule, leave, window, rest, cap: limit, team }
  match resume_from {
    some(progress) => resuming.finish_trade(search, progress)
    none => search.course_to(names_first.propose(search))
  }
}
