// The rules for one slot: which roles need cover, which cover stays, and what becomes of a gap that
// nobody fills.
part proofs/drafts

import ./ledger { Ledger }
import ./schedule { ByRole, Duty, Role, is_clash, is_swap, people_covering }
import ./timeline { Slot }

// A slot that's being planned. A duty is none while it needs a substitute.
pub data Draft { slot: Slot, duties: ByRole<Duty?> }

pub fn Draft.has_on_call(self, person: Str) -> Bool {
  Role.all.any(role => @duties.of(role) is some(duty) and duty.person == person)
}

pub fn Draft.is_free(self, person: Str) -> Bool {
  @slot.is_available(person) and not @has_on_call(person)
}

// Whether a role only has a gap because the person who is covering it is busy.
pub fn Draft.has_busy_holder(self, role: Role, team: [Text]) -> Bool {
  Duty { person, source } = @slot.current.of(role)
  @duties.of(role) is none
    and source is :cover
    and @slot.busy.has(person)
    and team.has(person)
    and not @slot.away.has(person)
    and not @has_on_call(person)
}

// Only a rotation's turn is ever covered, since an override entered by hand stays in effect.
pub fn needs_cover(slot: Slot, role: Role) -> Bool {
  regular = slot.regular.of(role)
  if regular.source is not :rotation { return false }
  if slot.away.has(regular.person) { return true }

  // Someone who has both roles gives up the backup, unless that was entered by hand.
  is_clash(slot.regular) and (role is :backup or slot.regular.backup.source is :hand)
}

// Cover stays with its substitute while it's needed and they can still do it, even if someone else
// would now be a fairer choice. People plan around it, and this is why a rerun changes nothing.
pub fn keep_good_cover(slot: Slot, team: [Text]) -> Draft {
  claim result.slot == slot and result.duties == kept_duties(slot, slot.current, team)

  var draft = Draft { slot, duties: ByRole { primary: none, backup: none } }
  for role in Role.all {
    if not needs_cover(slot, role) { draft.duties.of(role) = slot.regular.of(role) }
  }

  for role in Role.all {
    current = slot.current.of(role)
    is_good =
      current.source is :cover and team.has(current.person) and draft.is_free(current.person)
    if needs_cover(slot, role) and is_good { draft.duties.of(role) = current }
  }

  draft
}

// A role that found no substitute stays with its holder, if they're only busy. Otherwise it goes
// back to its regular, unless they'd then have both. In that case, whatever cover is keeping them
// from it stays.
pub fn settle(take draft: Draft, team: [Text]) -> ByRole<Duty> {
  if draft.is_half_a_swap(team) { return draft.slot.current }
  for role in Role.all {
    if draft.has_busy_holder(role, team) { draft.duties.of(role) = draft.slot.current.of(role) }
  }

  slot = draft.slot
  var planned = ByRole {
    primary: draft.duties.primary else slot.regular.primary,
    backup: draft.duties.backup else slot.regular.backup,
  }

  for role in reverse Role.all {
    if is_clash(planned) { planned.of(role) = slot.current.of(role) }
  }

  planned
}

// Whether two people would swap roles, if the cap let one of them take the gap. Nobody else could
// take it either, so there's no stand-in, and the two stay as they are.
fn Draft.is_half_a_swap(self, team: [Text]) -> Bool {
  Role.all.any(role => {
    (leaving, coming) = (@slot.current.of(role).person, @slot.current.of(role.other()).person)
    @duties.of(role) is none and @has_on_call(leaving) and team.has(coming) and @is_free(coming)
  })
}

// Returns those whom the cap counts as on cover: everyone who may be, if the draft's gaps stay open
// and a swap finds no stand-in. Filling a gap only ever adds the person who takes it.
pub fn Draft.people_counted(self, team: [Text]) -> List<Text> {
  planned = settle(self, team)
  var people = people_covering(planned)
  if is_swap(@slot.current, planned) { people += people_covering(@slot.current) }
  people
}

pub fn Draft.add_to(self, edit ledger: Ledger, team: [Text]) {
  for person in @people_counted(team) { ledger.add(person, @slot.span) }
}
