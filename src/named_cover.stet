// Gives cover to the substitutes that leave names, as far as the cap allows.
part proofs/named_cover

import ./drafts {
  Draft, builds_on, has_nobody_free, holds, keep_good_cover, kept_duties, needs_cover,
}
import ./ledger { Ledger }
import ./schedule { ByRole, Duty, Override, Role, Span }
import ./timeline { Slot }

// Returns whoever is named for a role, if it needs cover and they could give it. Nobody is taken
// off their own duty in the other role, since that would call for more cover.
pub fn first_choice(slot: Slot, role: Role, team: [Text]) -> Text? {
  person = try slot.named.of(role)
  has_own_duty =
    slot.regular.of(role.other()).person == person and not needs_cover(slot, role.other())
  is_able = team.has(person) and slot.is_available(person) and not has_own_duty
  if needs_cover(slot, role) and is_able { person } else { none }
}

// Keeps the good cover, apart from what passes to a named substitute. One who is covering the other
// role stays there, unless that's passing to its own named substitute.
pub fn prefer_named(slot: Slot, team: [Text]) -> Draft {
  claim result.slot == slot and is_sound(result, team, has_cap: false)
  claim result.duties == named_duties(slot, slot.current, team)

  var draft = keep_good_cover(slot, team)
  if first_choice(slot, :primary, team) is some(primary)
      and first_choice(slot, :backup, team) is some(backup)
      and primary != backup {
    draft.duties = ByRole { primary: none, backup: none }
  }

  for role in Role.all {
    if first_choice(slot, role, team) is some(person) and not draft.has_on_call(person) {
      draft.duties.of(role) = Duty { person, source: :cover }
    }
  }

  draft
}

// Hands out the named cover, ahead of any other. The primary's has first call on a person's room.
// `freed` is cover that's expected to pass on, and only named cover may use its room before it has.
pub fn named_drafts(
  slots: [Slot],
  team: [Text],
  edit ledger: Ledger?,
  freed: [Override],
) -> List<Draft> {
  proved require is_unbroken(slots)
  claim (ledger is none) == (old ledger is none)
  claim is_cut_from(result.map(draft => draft.slot), slots, ledger is not none)
  claim every draft in result { is_sound(draft, team, has_cap: false) }

  edit held = ledger else return slots.map(slot => prefer_named(slot, team))
  for cover in freed { held.remove(cover.person, cover.span) }
  with_primary = names_within_cap(slots, :primary, team, edit held)
  with_both = names_within_cap(with_primary, :backup, team, edit held)

  // What's still held has to count against other cover. Adding `freed` back would count too much,
  // since an earlier round may already have passed some of it on.
  if not freed.is_empty() {
    for slot in slots { keep_good_cover(slot, team).add_to(edit held, team) }
  }

  with_both.map(slot => prefer_named(slot, team))
}

// Adds as much of a role's named cover to the ledger as the cap allows. Returns the slots, cut
// where a named person's room ends or resumes, and without the name wherever they have none.
//
// Whoever holds that cover stays in the ledger, since the write that relieves them may fall
// through.
fn names_within_cap(slots: [Slot], role: Role, team: [Text], edit ledger: Ledger) -> List<Slot> {
  proved require is_unbroken(slots)
  claim is_cut_from(result, slots, has_cap: true)

  var parts = List<Slot>()
  for slot in slots {
    var start = slot.span.start
    while start < slot.span.end {
      invariant timeline.runs_between(parts, slots[0].span.start, start)
      invariant every each in parts { is_from(each, slots, has_cap: true) }

      var part = Slot { ..slot, span: Span { start, end: slot.span.end } }
      fit_name(edit part, role, team, edit ledger)
      start = part.span.end
      parts.push(part)
    }
  }

  parts
}

// Shortens a slot to the time for which its named person has room, or else for which they have
// none.
fn fit_name(edit slot: Slot, role: Role, team: [Text], edit ledger: Ledger) {
  claim is_part_of(slot, old slot, has_cap: true) and slot.span.start == old slot.span.start

  person = first_choice(slot, role, team) else return
  if slot.current.of(role) == Duty { person, source: :cover } { return }

  start = slot.span.start
  reach = ledger.reach(person, slot.span)
  if reach > start {
    slot.span = Span { start, end: reach }
    ledger.add(person, slot.span)
  } else {
    slot.span = Span { start, end: ledger.first_room([person], slot.span) }
    slot.named.of(role) = none
  }
}
