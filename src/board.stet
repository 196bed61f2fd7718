// Fills the gaps in a run of drafts, in the order of preference that README.md gives.
part proofs/board

import ./drafts { Draft, has_nobody_free, holds, keep_good_cover, may_hold }
import ./ledger { Cap, Ledger }
import ./named_cover { first_choice, is_from, is_part_of, is_sound, named_drafts }
import ./schedule { ByRole, Duty, Override, Role, Span }
import ./tally { Tally, capped, credit }
import ./timeline { Slot }

// The drafts from `first` up to `end` are the ones being planned.
pub type Board {
  pub readonly drafts: List<Draft>,
  pub readonly first: Size,
  pub readonly end: Size,
  pub readonly team: List<Text>,
  rest: Duration,
  tally: Tally,
  pub readonly ledger: Ledger?,
  pub readonly surveyed: ProofOnly<List<Slot>>,  // their slots, before the cap cut any in two
}
  // The hours that substitutes are chosen by count each duty once, whether it has been served, is
  // kept from an earlier run or has just been handed out.
  claim counts_once(@tally, @drafts)
  claim every i in 1..@drafts.size { @drafts[i - 1].slot.span.end == @drafts[i].slot.span.start }
  claim @first < @end <= @drafts.size and @surveyed.size > 0
  claim @drafts[@first].slot.span.start == @surveyed[0].span.start
  claim @drafts[@end - 1].slot.span.end == @surveyed[@surveyed.size - 1].span.end
  claim every i in @first..@end { is_from(@drafts[i].slot, @surveyed, @ledger is not none) }
  claim every i in @first..@end { is_sound(@drafts[i], @team, @ledger is not none) }

pub fn Board.new(
  past: [Slot],
  open: [Slot],
  later: [Slot],
  take team: List<Text>,
  rest: Duration,
  cap: Cap?,
  freed: [Override],
) -> Board {
  proved require past.size > 0 and open.size > 0 and later.size > 0
  proved require timeline.runs_between(past, past[0].span.start, open[0].span.start)
  proved require timeline.runs_between(open, open[0].span.start, later[0].span.start)
  proved require timeline.runs_between(later, later[0].span.start, later[later.size - 1].span.end)
  claim result.team == old team
    and result.surveyed == open
    and (result.ledger is none) == (cap is none)

  var ledger = cap.map(each => kept_cover(past, open, later, team, each))
  drafts = first_drafts(past, named_drafts(open, team, edit ledger, freed), later)
  var hours = Tally.new()
  for done, draft in drafts {
    invariant counts_once(hours, drafts[..done])

    if draft.duties.primary is some(duty) { hours.add(duty, draft.slot.span) }
    if draft.duties.backup is some(duty) { hours.add(duty, draft.slot.span) }
  }

  (first, end) = (past.size, drafts.size - later.size)
  Board { drafts, first, end, team, rest, tally: hours, ledger, surveyed: proof_only(open) }
}

// Returns the cover that the cap counts before any is handed out.
fn kept_cover(past: [Slot], open: [Slot], later: [Slot], team: [Text], cap: Cap) -> Ledger {
  var ledger = Ledger.new(cap)
  for draft in first_drafts(past, open.map(slot => keep_good_cover(slot, team)), later) {
    draft.add_to(edit ledger, team)
  }

  ledger
}

fn first_drafts(past: [Slot], take open: List<Draft>, later: [Slot]) -> List<Draft> {
  claim result.size == past.size + open.size + later.size
  claim every i, draft in result {
    draft.slot
      == if i < past.size {
        past[i]
      } else if i < past.size + open.size {
        open[i - past.size].slot
      } else {
        later[i - past.size - open.size]
      }
  }

  claim every i in past.size..past.size + open.size { result[i] == open[i - past.size] }

  past.map(slot => unchanged(slot)) + open + later.map(slot => unchanged(slot))
}

fn unchanged(slot: Slot) -> Draft {
  Draft { slot, duties: ByRole { primary: slot.current.primary, backup: slot.current.backup } }
}

// What one person could do about a gap: cover the drafts from its start up to `end`. They'd stop
// at `until`, which the cap may put partway through the last of those.
data Offer { person: Text, end: Size, until: Moment, rest: Duration, covered: Duration }

// Finds substitutes for a role, in order of time. Each shift is handed out separately, so that long
// leave is shared.
pub fn Board.fill(edit self, role: Role, rotation: schedule.Rotation) {
  proved require role is :primary or is_filled(self, :primary, @end)
  claim is_same_job(self, old self)
  claim is_filled(self, role, @end) and is_filled(self, :primary, @end)

  for at in @first..@end {
    @put_primary_first(at)
    @keep_busy_cover(at, :primary)
    @keep_busy_cover(at, :backup)
  }

  var at = @first
  while at < @end {
    invariant role is :primary or is_filled(self, :primary, @end)
    invariant is_filled(self, role, at)

    handoff = rotation.next_handoff(@drafts[at].slot.span.start)
    chosen = @best_offer(role, at, handoff) else {
      if @drafts[at].duties.of(role) is none {
        @split(at, @first_room(at))
        @put_primary_first(at)
        @keep_busy_cover(at, role)
      }

      at += 1
      continue
    }

    @split(chosen.end - 1, chosen.until)
    for gap in at..chosen.end {
      invariant role is :primary or is_filled(self, :primary, @end)
      invariant is_filled(self, role, gap)
      invariant every i in gap..chosen.end { can_fill(@drafts[i], role, chosen.person) }

      @give(gap, role, chosen.person)
    }

    at = chosen.end
  }
}

// If nobody else can take the primary, it gets the person who was about to cover the backup by
// name. Whoever they would have relieved stays.
fn Board.put_primary_first(edit self, at: Size) {
  proved require @first <= at < @end
  claim is_same_job(self, old self) and @end == old @end and @drafts.size == old @drafts.size
  claim every i, draft in @drafts {
    draft == (old @drafts)[i]
      or (i == at and (@ledger is not none or has_nobody_free(draft, @team)))
  }

  Draft { slot, duties } = @drafts[at]
  if duties.primary is not none { return }
  person = first_choice(slot, :backup, @team) else return
  named = Duty { person, source: :cover }
  kept = keep_good_cover(slot, @team).duties.backup
  if duties.backup != named or kept == named or @first_room(at) != slot.span.end { return }

  if kept is some(duty) { @tally.add(duty, slot.span) }
  @drafts[at].duties = ByRole { primary: named, backup: kept }
}

// Leaves cover with its busy holder if nobody can take it. `settle` would do that too, but too late
// for it to count toward their rest and hours when other gaps are handed out.
fn Board.keep_busy_cover(edit self, at: Size, role: Role) {
  proved require @first <= at < @end
  claim only_fills(self, old self, at, role)

  draft = @drafts[at]
  if draft.has_busy_holder(role, @team) and @first_room(at) == draft.slot.span.end {
    @give(at, role, draft.slot.current.of(role).person)
  }
}

// Returns the first moment of a draft from which somebody could cover, or its end if there's none.
fn Board.first_room(self, at: Size) -> Moment {
  claim if @ledger is none and result == @drafts[at].slot.span.end {
    has_nobody_free(@drafts[at], @team)
  }

  span = @drafts[at].slot.span
  free = @team.filter(person => @drafts[at].is_free(person))
  if @ledger is some(ledger) { return ledger.first_room(free, span) }
  if free.is_empty() { span.end } else { span.start }
}

// Cuts a draft in two, if `moment` is inside it.
fn Board.split(edit self, at: Size, moment: Moment) {
  proved require @first <= at < @end
  claim is_same_job(self, old self) and @end >= old @end
  claim every i in 0..=at { is_same_but_span(@drafts[i], (old @drafts)[i]) }
  claim if is_filled(old self, :primary, old @end) { is_filled(self, :primary, @end) }

  Span { start, end } = @drafts[at].slot.span
  if not start < moment < end { return }

  var second = copy @drafts[at]
  second.slot.span = Span { start: moment, end }
  @drafts[at].slot.span = Span { start, end: moment }
  @drafts.insert(at + 1, second)
  @end += 1
}

fn Board.give(edit self, at: Size, role: Role, person: Str) {
  require @drafts[at].duties.of(role) is none
  proved require @first <= at < @end
  proved require may_hold(@drafts[at], role, person, @team, @ledger is not none)
  claim only_fills(self, old self, at, role)
  claim @drafts[at].duties.of(role) is some(given)
    and given.person == person
    and given.source is :cover

  duty = Duty { person, source: :cover }
  span = @drafts[at].slot.span
  if edit @ledger is some(ledger) {
    for counted in @drafts[at].people_counted(@team) { ledger.remove(counted, span) }
  }

  @tally.add(duty, span)
  @drafts[at].duties.of(role) = duty
  if edit @ledger is some(ledger) { @drafts[at].add_to(edit ledger, @team) }
}

fn Board.best_offer(self, role: Role, first: Size, handoff: Moment) -> Offer? {
  proved require first < @end and @drafts[first].slot.span.start < handoff
  claim if result is some(best) {
    @team.has(best.person)
      and can_take(@drafts, best.person, role, first, best.end)
      and best.end <= @end
  }

  claim if result is none and @ledger is none {
    every person in @team { not can_fill(@drafts[first], role, person) }
  }

  @team
    .filter_map(person => @offer(person, role, first, handoff))
    .min_by(offer => (-offer.rest, -offer.until.micros(), offer.covered, offer.person[..]))
}

// Returns none if there's no gap at `first`, or if this person can't take its start.
fn Board.offer(self, person: Str, role: Role, first: Size, handoff: Moment) -> Offer? {
  claim if result is some(made) {
    made.person == person and can_take(@drafts, person, role, first, made.end) and made.end <= @end
  }

  claim if result is none
      and @ledger is none
      and first < @end
      and @drafts[first].slot.span.start < handoff {
    not can_fill(@drafts[first], role, person)
  }

  var end = first
  while end < @end and @drafts[end].slot.span.start < handoff {
    if @drafts[end].duties.of(role) is not none or not @drafts[end].is_free(person) { break }
    end += 1
  }

  if end == first { return none }
  start = @drafts[first].slot.span.start
  var until = @drafts[end - 1].slot.span.end
  if @ledger is some(ledger) {
    until = ledger.reach(person, Span { start, end: until })
    if until == start { return none }
    while @drafts[end - 1].slot.span.start >= until { end -= 1 }
  }

  Offer {
    person,
    end,
    until,
    rest: @rest_around(person, first, end, until),
    covered: @tally.of(person),
  }
}

// Returns the shorter of the person's breaks before and after their offer for the gap at `first`.
// Any that's as long as `@rest` is as good as any other.
fn Board.rest_around(self, person: Str, first: Size, end: Size, until: Moment) -> Duration {
  var rest = @rest
  for draft in reverse @drafts[..first] {
    gap = @drafts[first].slot.span.start - draft.slot.span.end
    if gap >= rest { break }
    if draft.has_on_call(person) { rest = gap }
  }

  for draft in @drafts[end..] {
    gap = draft.slot.span.start - until
    if gap >= rest { break }
    if draft.has_on_call(person) { rest = gap }
  }

  rest
}
