// The terms and lemmas that the proofs in substitutes.stet use.
part of substitutes

spec fn counts_once(hours: Tally, drafts: [Draft]) -> Bool {
  every person: Text {
    hours.of(person).micros() == capped(drafts.sum(draft => draft_credit(draft, person)))
  }
}

spec fn draft_credit(draft: Draft, person: Str) -> Int {
  claim result >= 0

  (if draft.duties.primary is some(duty) { credit(duty, draft.slot.span, person) } else { 0 })
    + (if draft.duties.backup is some(duty) { credit(duty, draft.slot.span, person) } else { 0 })
}

spec fn holds(duty: Duty?, person: Str) -> Bool { duty is some(held) and held.person == person }

spec fn can_fill(draft: Draft, role: Role, person: Str) -> Bool {
  draft.duties.of(role) is none
    and not draft.slot.away.has(person)
    and not holds(draft.duties.of(role.other()), person)
}

spec fn can_take(drafts: [Draft], person: Str, role: Role, first: Int, end: Int) -> Bool {
  0 <= first < end <= drafts.size and every i in first..end { can_fill(drafts[i], role, person) }
}

// Whether `after` is `before` with a role's gap filled, if it has one and anyone can fill it.
spec fn is_filled(before: Draft, after: Draft, role: Role, team: [Text]) -> Bool {
  if after.slot != before.slot or after.duties.of(role.other()) != before.duties.of(role.other()) {
    return false
  }

  if before.duties.of(role) is not none { return after.duties.of(role) == before.duties.of(role) }
  match after.duties.of(role) {
    some(duty) =>
      duty.source is :cover and team.has(duty.person) and can_fill(before, role, duty.person)
    none => every person in team { not can_fill(before, role, person) }
  }
}

// Each role has its regular if they need no cover, and otherwise a fit substitute or a gap.
spec fn is_sound(draft: Draft, team: [Text]) -> Bool {
  every role: Role {
    if not needs_cover(draft.slot, role) {
      draft.duties.of(role) == draft.slot.regular.of(role)
    } else {
      if draft.duties.of(role) is some(duty) {
        duty.source is :cover
          and team.has(duty.person)
          and not draft.slot.away.has(duty.person)
          and not holds(draft.duties.of(role.other()), duty.person)
      }
    }
  }
}

spec fn is_finished(draft: Draft, team: [Text]) -> Bool {
  has_regulars(draft.slot) and is_sound(draft, team) and every role: Role {
    every person in team { not can_fill(draft, role, person) }
  }
}

// What `assign` claims, in terms of one slot.
spec fn is_good_plan(slot: Slot, planned: ByRole<Duty>, team: [Text]) -> Bool {
  (planned.primary.person != planned.backup.person or planned == slot.current)
    and (every role: Role {
      if planned.of(role).source is :cover and planned.of(role) != slot.current.of(role) {
        team.has(planned.of(role).person) and not slot.away.has(planned.of(role).person)
      }
    })
    and every role: Role {
      if slot.regular.of(role).source is :rotation and slot.away.has(planned.of(role).person) {
        every person in team {
          slot.away.has(person)
            or person == planned.primary.person
            or person == planned.backup.person
        }
      }
    }
}

// The duties that a plan would start from, if `current` were in effect.
spec fn kept_duties(slot: Slot, current: ByRole<Duty>, team: [Text]) -> ByRole<Duty?> {
  regular_backup: Duty? = if needs_cover(slot, :backup) { none } else { slot.regular.backup }
  primary = kept_duty(slot, :primary, current.primary, regular_backup, team)
  ByRole { primary, backup: kept_duty(slot, :backup, current.backup, primary, team) }
}

spec fn kept_duty(slot: Slot, role: Role, current: Duty, other: Duty?, team: [Text]) -> Duty? {
  if not needs_cover(slot, role) { return slot.regular.of(role) }
  is_fit = team.has(current.person) and not slot.away.has(current.person)
  if current.source is :cover and is_fit and not holds(other, current.person) {
    current
  } else {
    none
  }
}

// Whether a plan would find nothing to do, if `current` were in effect.
spec fn is_settled(slot: Slot, current: ByRole<Duty>, team: [Text]) -> Bool {
  kept = kept_duties(slot, current, team)
  primary = kept.primary else slot.regular.primary
  backup = kept.backup else slot.regular.backup
  is_left_alone = if primary.person != backup.person {
    current.primary == primary and current.backup == backup
  } else {
    current.primary == primary or current.backup.person == primary.person
  }

  is_left_alone and every person in team {
    slot.away.has(person)
      or holds(kept.primary, person)
      or holds(kept.backup, person)
      or (kept.primary is not none and kept.backup is not none)
  }
}

proof fn plan_is_settled(draft: Draft, team: [Text]) {
  require is_finished(draft, team)
  claim is_settled(draft.slot, settle(draft, team), team)
}

proof fn settled_stays(kept: Draft, half: Draft, full: Draft, team: [Text]) {
  require kept.duties == kept_duties(kept.slot, kept.slot.current, team)
  require is_filled(kept, half, :primary, team), is_filled(half, full, :backup, team)
  claim if is_settled(kept.slot, kept.slot.current, team) {
    settle(full, team) == kept.slot.current
  }
}

proof fn filling_finishes(kept: Draft, half: Draft, full: Draft, team: [Text]) {
  require has_regulars(kept.slot), is_sound(kept, team)
  require is_filled(kept, half, :primary, team), is_filled(half, full, :backup, team)
  claim full.slot == kept.slot and is_finished(full, team)
}

proof fn settling_is_good(draft: Draft, team: [Text]) {
  require is_finished(draft, team)
  claim is_good_plan(draft.slot, settle(draft, team), team)
}
