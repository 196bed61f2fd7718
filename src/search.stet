// Finds a plan under a cap. Cover that passes on leaves its old holder with room for more, so the
// search goes in rounds, each of which starts from the schedule that the last one left.
//
// The rounds end because each one but the last moves some time in a role along this list, and none
// moves any back:
// 1. with a substitute who has to give it up
// 2. with a regular who needs cover
// 3. with a substitute who can keep it
// 4. with the named substitute, or a regular who needs no cover
//
// That isn't proved, and a round may move as little as a minute.
import ./drafts { keep_good_cover }
import ./leave { Leave }
import ./ledger { Cap, Ledger }
import ./routes {
  AfterSwap, Course, Route, carry_out, new_cover, route, stand_in_cover, with_stand_ins,
}
import ./schedule { Override, Schedule, Span }
import ./substitutes { Assignment }
import ./timeline
import ./trades

// What stays the same in every round. `start` is the schedule as the server has it.
pub data Search {
  start: Schedule,
  leave: Leave,
  window: Span,
  rest: Duration,
  cap: Cap,
  team: List<Text>,
}

// How far a search has got: its goal so far, and all of the cover that it handed out on the way.
pub data Proposal { goal: Schedule, handed_out: List<Override> = [] }

// Trades go ahead of other cover in this many rounds, and then wait until nothing else changes.
// Otherwise they could win the rest of the plan's room a minute at a time.
const max_early_trades = 6

// Takes rounds until nothing more can change. `freed` is as for `substitutes.assign`.
pub fn Search.complete(self, take proposal: Proposal, freed: [Override] = []) -> Proposal {
  var trading_rounds = 0
  loop {
    round = @next_round(proposal.goal, freed)
    changes_nothing = round.routes.all(each => each.planned == each.current)
    may_trade = changes_nothing or trading_rounds < max_early_trades
    if may_trade and @make_trades(edit proposal, round) {
      trading_rounds += 1
    } else if changes_nothing {
      return proposal
    } else {
      proposal.follow(round.routes)
    }
  }
}

// What one round could do without a trade. `kept` has the cover that the cap counts before that.
data Round { assignments: List<Assignment>, routes: List<Route>, kept: Ledger }

fn Search.next_round(self, goal: Schedule, freed: [Override]) -> Round {
  assignments = substitutes.assign(goal, @leave, @window, @rest, @cap, freed)
  var kept = ledger.within(@start, timeline.history(@window), @cap)
  for each in assignments { keep_good_cover(each.slot, @team).add_to(edit kept, @team) }
  routes = with_stand_ins(assignments, @team, kept)
  Round { assignments, routes, kept }
}

// Returns whether there were any to make.
fn Search.make_trades(self, edit proposal: Proposal, round: Round) -> Bool {
  traded = trades.find(round.assignments, @leave, @team, round.kept)
  if traded.is_empty() { return false }

  proposal.goal.overrides += traded
  proposal.handed_out += traded
  carry_out(edit proposal.goal, @routes_to(proposal))  // This joins up the parts.
  true
}

// Roles only go back to their regulars once there's no more cover to hand out, since a later round
// may still find someone with room for them.
fn Proposal.follow(edit self, routes: [Route]) {
  cover = stand_in_cover(routes) + new_cover(routes)
  if cover.is_empty() {
    carry_out(edit @goal, routes)
  } else {
    carry_out(edit @goal, routes.map(each => each.only_adding()))
    @handed_out += cover
  }
}

// Returns routes that go straight to the goal. A swap's stand-in is someone who had that time on
// the way there, and so has room for it.
pub fn Search.routes_to(self, proposal: Proposal) -> List<Route> {
  on_the_way = Schedule { rotations: @start.rotations, overrides: proposal.handed_out }
  var routes = List<Route>(), start = @window.start
  while start < @window.end {
    next = min(@start.next_change(start), proposal.goal.next_change(start))
    span = Span { start, end: min(@window.end, min(next, on_the_way.next_change(start))) }
    (current, planned) = (@start.duties(start), proposal.goal.duties(start))
    if planned == current {
      // Most of the time is like this, and a survey of the leave is slow.
      routes.push(Route { span, current, interim_backup: current.backup, planned })
    } else {
      stand_ins =
        proposal.handed_out.filter(cover => cover.span.has(start)).map(cover => cover.person)
      for slot in timeline.survey(@start, @leave, span) {
        routes.push(route(Assignment { slot, planned }, stand_ins))
      }
    }

    start = span.end
  }

  routes
}

// Returns those routes, along with the cover that has to wait for their swaps.
pub fn Search.course_to(self, proposal: Proposal) -> Course {
  routes = @routes_to(proposal)
  var after_swaps = List<AfterSwap>()
  for swap, each in routes {
    if each.is_swap() {
      after_swaps += @cover_after(each, proposal).map(cover => AfterSwap { swap, cover })
    }
  }

  Course { routes, after_swaps }
}

// Returns the cover that a stand-in was given after a swap, if they haven't room for both at once.
fn Search.cover_after(self, swap: Route, proposal: Proposal) -> List<Override> {
  (person, goal) = (swap.interim_backup.person, proposal.goal)
  if ledger.around(goal, swap.span, @cap).reach(person, swap.span) == swap.span.end { return [] }
  last = proposal.handed_out.find_last_where(cover => cover.span.has(swap.span.start))
    else panic("the stand-in was given this time")
  proposal.handed_out[last + 1..].filter(
    cover => cover.person == person
      and @cap.is_near(cover.span, swap.span)
      and goal.has_in_effect(cover)
  )
}
