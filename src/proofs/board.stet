// The terms that the proofs in board.stet use.
part of board

spec fn counts_once(hours: Tally, drafts: [Draft]) -> Bool {
  every person: Text {
    hours.of(person).micros() == capped(drafts.sum(draft => draft_credit(draft, person)))
  }
}

spec fn draft_credit(draft: Draft, person: Str) -> Int {
  claim result >= 0

  (if draft.duties.primary is some(duty) { credit(duty, draft.slot.span, person) } else { 0 })
    + (if draft.duties.backup is some(duty) { credit(duty, draft.slot.span, person) } else { 0 })
}

spec fn can_fill(draft: Draft, role: Role, person: Str) -> Bool {
  draft.duties.of(role) is none
    and not draft.slot.away.has(person)
    and not draft.slot.busy.has(person)
    and not holds(draft.duties.of(role.other()), person)
}

spec fn can_take(drafts: [Draft], person: Str, role: Role, first: Int, end: Int) -> Bool {
  0 <= first < end <= drafts.size and every i in first..end { can_fill(drafts[i], role, person) }
}

// Whether there's a cap, or else nobody could fill any gap that a role has before `end`.
spec fn is_filled(board: Board, role: Role, end: Int) -> Bool {
  board.ledger is not none or every i in board.first..min(end, board.drafts.size) {
    board.drafts[i].duties.of(role) is not none or has_nobody_free(board.drafts[i], board.team)
  }
}

spec fn is_same_job(board: Board, before: Board) -> Bool {
  board.team == before.team
    and board.first == before.first
    and board.surveyed == before.surveyed
    and (board.ledger is none) == (before.ledger is none)
}

// Whether the drafts are as they were, except that one gap may have been filled.
spec fn only_fills(board: Board, before: Board, at: Int, role: Role) -> Bool {
  is_same_job(board, before)
    and board.end == before.end
    and board.drafts.size == before.drafts.size
    and every i, draft in board.drafts {
      draft == before.drafts[i]
        or (i == at
          and draft.slot == before.drafts[i].slot
          and before.drafts[i].duties.of(role) is none
          and draft.duties.of(role.other()) == before.drafts[i].duties.of(role.other()))
    }
}

spec fn is_same_but_span(part: Draft, whole: Draft) -> Bool {
  part.duties == whole.duties and is_part_of(part.slot, whole.slot, has_cap: false)
}
