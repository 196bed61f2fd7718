// The terms that claims about a draft use.
part of drafts

pub spec fn holds(duty: Duty?, person: Str) -> Bool { duty is some(held) and held.person == person }

pub spec fn has_nobody_free(draft: Draft, team: [Text]) -> Bool {
  every person in team {
    draft.slot.away.has(person)
      or draft.slot.busy.has(person)
      or holds(draft.duties.primary, person)
      or holds(draft.duties.backup, person)
  }
}

// Someone who is busy may only keep cover that they already had, and that nobody can take.
pub spec fn may_hold(draft: Draft, role: Role, person: Str, team: [Text], has_cap: Bool) -> Bool {
  current = draft.slot.current.of(role)
  team.has(person)
    and not draft.slot.away.has(person)
    and not holds(draft.duties.of(role.other()), person)
    and if draft.slot.busy.has(person) {
      current.person == person
        and current.source is :cover
        and (has_cap or has_nobody_free(draft, team))
    }
}

// Each role has the duty that the plan started from, and otherwise a fit substitute or a gap.
pub spec fn builds_on(draft: Draft, start: ByRole<Duty?>, team: [Text], has_cap: Bool) -> Bool {
  every role: Role {
    if start.of(role) is not none {
      draft.duties.of(role) == start.of(role)
    } else {
      if draft.duties.of(role) is some(duty) {
        duty.source is :cover and may_hold(draft, role, duty.person, team, has_cap)
      }
    }
  }
}

// The duties that a plan would start from, if `current` were in effect and nobody were named.
pub spec fn kept_duties(slot: Slot, current: ByRole<Duty>, team: [Text]) -> ByRole<Duty?> {
  regular_backup: Duty? = if needs_cover(slot, :backup) { none } else { slot.regular.backup }
  primary = kept_duty(slot, :primary, current.primary, regular_backup, team)
  ByRole { primary, backup: kept_duty(slot, :backup, current.backup, primary, team) }
}

spec fn kept_duty(slot: Slot, role: Role, current: Duty, other: Duty?, team: [Text]) -> Duty? {
  if not needs_cover(slot, role) { return slot.regular.of(role) }
  is_fit = team.has(current.person)
    and not slot.away.has(current.person)
    and not slot.busy.has(current.person)
  if current.source is :cover and is_fit and not holds(other, current.person) {
    current
  } else {
    none
  }
}
