// The terms that claims about named cover use.
part of named_cover

// The duties that a plan would start from, if `current` were in effect.
pub spec fn named_duties(slot: Slot, current: ByRole<Duty>, team: [Text]) -> ByRole<Duty?> {
  kept = kept_duties(slot, current, team)
  is_backup_relieved = first_choice(slot, :backup, team) is some(person)
    and first_choice(slot, :primary, team) != person
  staying = if is_backup_relieved { none } else { kept.backup }
  primary = named_duty(slot, :primary, staying, team) else kept.primary
  ByRole { primary, backup: named_duty(slot, :backup, primary, team) else kept.backup }
}

spec fn named_duty(slot: Slot, role: Role, other: Duty?, team: [Text]) -> Duty? {
  person = try first_choice(slot, role, team)
  if holds(other, person) { none } else { Duty { person, source: :cover } }
}

// A plan starts from the named duties, unless the backup's named person has gone to the primary.
pub spec fn is_sound(draft: Draft, team: [Text], has_cap: Bool) -> Bool {
  slot = draft.slot
  (kept, named) = (kept_duties(slot, slot.current, team), named_duties(slot, slot.current, team))
  has_gone_to_primary = named.primary is none
    and named.backup != kept.backup
    and draft.duties.primary == named.backup
    and (has_cap or has_nobody_free(Draft { slot, duties: named }, team))
  builds_on(draft, if has_gone_to_primary { kept } else { named }, team, has_cap)
}

// A part loses a name where the cap leaves that person no room.
pub spec fn is_part_of(part: Slot, whole: Slot, has_cap: Bool) -> Bool {
  whole.span.start <= part.span.start
    and part.span.end <= whole.span.end
    and part.away == whole.away
    and part.busy == whole.busy
    and part.current == whole.current
    and part.regular == whole.regular
    and if has_cap { has_no_new_name(part, whole) } else { part.named == whole.named }
}

pub spec fn has_no_new_name(slot: Slot, before: Slot) -> Bool {
  (slot.named.primary is none or slot.named.primary == before.named.primary)
    and (slot.named.backup is none or slot.named.backup == before.named.backup)
}

pub spec fn is_from(slot: Slot, surveyed: [Slot], has_cap: Bool) -> Bool {
  any whole in surveyed { is_part_of(slot, whole, has_cap) }
}

spec fn is_unbroken(slots: [Slot]) -> Bool {
  slots.size > 0
    and timeline.runs_between(slots, slots[0].span.start, slots[slots.size - 1].span.end)
}

spec fn is_cut_from(parts: [Slot], slots: [Slot], has_cap: Bool) -> Bool {
  parts.size > 0
    and slots.size > 0
    and timeline.runs_between(parts, slots[0].span.start, slots[slots.size - 1].span.end)
    and every part in parts { is_from(part, slots, has_cap) }
}
