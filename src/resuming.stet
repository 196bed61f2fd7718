// Planning again halfway through a trade, as a run does after a lost reply or once the clock has
// moved on.
import ./leave { BusyTime }
import ./ledger { Cap }
import ./names_first
import ./routes { Course, carry_out, new_cover }
import ./schedule { Override, Schedule, Span, Write }
import ./search { Proposal, Search }

// What a run remembers of its plans so far: the goal of the last one, and the new cover in all of
// them, whether or not that reached the server.
pub data Progress { goal: Schedule, given: List<Override> }

// Returns the progress once a run has planned the `writes` that take `start` to `goal`.
pub fn after_plan(
  earlier: Progress?,
  start: Schedule,
  writes: [Write],
  take goal: Schedule,
) -> Progress {
  var given = List<Override>()
  if earlier is some(progress) { given += progress.given }
  for write in writes {
    if write is :add(cover) and not start.has_in_effect(cover) { given.push(cover) }
  }

  Progress { goal, given }
}

// Returns someone who holds cover that this run gave them, and is over the cap with it. That means
// that a trade is only half made.
pub fn taken_over_cap(progress: Progress?, schedule: Schedule, cap: Cap?) -> Text? {
  given = try progress?.given
  start = try given.map(cover => cover.span.start).min()
  end = try given.map(cover => cover.span.end).max()
  held = ledger.around(schedule, Span { start, end }, try cap)
  given.first_where(
    cover => held.is_over(cover.person, cover.span) and schedule.has_in_effect(cover)
  )?.person
}

// Returns a course that finishes the trade if it can, and passes on whatever no longer fits the
// cap.
pub fn finish_trade(take search: Search, progress: Progress) -> Course {
  proposal = toward_goal(search, progress.goal) else names_first.propose(search)

  // What the run gave but no longer fits passes on if it can, just as if its holder were busy.
  search.leave.busy += excess(search, proposal.goal, progress.given)
  search.course_to(search.complete(proposal))
}

// Goes on from an earlier goal, since a fresh plan might give a trade's room to other cover.
// Returns none if what's left of it no longer fits the cap.
fn toward_goal(search: Search, earlier: Schedule) -> Proposal? {
  (old_regulars, regulars) = (earlier.without_cover(), search.start.without_cover())
  var routes = search.routes_to(Proposal { goal: earlier }), goal = copy search.start
  for edit each in routes {
    // Other people and other runs may have changed the schedule since.
    at = each.span.start
    is_still_good = old_regulars.duties(at) == regulars.duties(at)
      and new_cover([each]).all(
        cover => search.team.has(cover.person)
          and search.leave.is_available(cover.person, at)
          and regulars.duty(cover.role, at).source is :rotation
      )
    if not is_still_good { each.planned = each.current }
  }

  carry_out(edit goal, routes)
  held = ledger.around(goal, search.window, search.cap)
  if new_cover(routes).any(cover => held.is_over(cover.person, cover.span)) { return none }
  search.complete(Proposal { goal })
}

// Returns the end of any `given` cover that's still to come, from where it passes the cap.
fn excess(search: Search, goal: Schedule, given: [Override]) -> List<BusyTime> {
  now = search.window.start
  var held = ledger.around(goal, search.window, search.cap), found = List<BusyTime>()
  for cover in given.filter(each => each.span.end > now) {
    (person, span) = (cover.person, Span { ..cover.span, start: max(cover.span.start, now) })
    if not goal.has_in_effect(Override { ..cover, span }) or not held.is_over(person, span) {
      continue
    }

    held.remove(person, span)
    reach = held.add_what_fits(person, span)
    if reach < span.end {
      found.push(BusyTime { person, span: Span { ..span, start: reach } })
    }
  }

  found
}
