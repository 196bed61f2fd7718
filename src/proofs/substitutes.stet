// The terms and lemmas that the proofs in substitutes.stet use.
part of substitutes

spec fn is_finished(draft: Draft, team: [Text], has_cap: Bool) -> Bool {
  has_regulars(draft.slot) and is_sound(draft, team, has_cap) and every role: Role {
    has_cap or draft.duties.of(role) is not none or has_nobody_free(draft, team)
  }
}

// What `assign` claims, in terms of one slot.
spec fn is_good_plan(slot: Slot, planned: ByRole<Duty>, team: [Text], has_cap: Bool) -> Bool {
  (planned.primary.person != planned.backup.person or planned == slot.current)
    and (every role: Role {
      if planned.of(role).source is :cover and planned.of(role) != slot.current.of(role) {
        team.has(planned.of(role).person)
          and not slot.away.has(planned.of(role).person)
          and not slot.busy.has(planned.of(role).person)
      }
    })
    and every role: Role {
      if not has_cap
          and slot.regular.of(role).source is :rotation
          and slot.away.has(planned.of(role).person) {
        every person in team {
          slot.away.has(person)
            or slot.busy.has(person)
            or person == planned.primary.person
            or person == planned.backup.person
        }
      }
    }
}

// What `assign` claims of names, in terms of one slot.
spec fn follows_names(slot: Slot, planned: ByRole<Duty>, team: [Text], has_cap: Bool) -> Bool {
  every role: Role {
    is_called_for(slot, planned, role)
      and if not has_cap
          and slot.regular.of(role).source is :rotation
          and slot.away.has(slot.regular.of(role).person)
          and slot.named.of(role) is some(person)
          and team.has(person)
          and not slot.away.has(person)
          and not slot.busy.has(person) {
            is_first_choice(slot, planned, role, person, team)
          }
  }
}

// What a gap that nobody fills is left with, unless it goes back to its regular.
spec fn busy_duty(slot: Slot, current: Duty, other: Duty?, team: [Text]) -> Duty? {
  is_only_busy =
    team.has(current.person) and not slot.away.has(current.person) and slot.busy.has(current.person)
  if current.source is :cover and is_only_busy and not holds(other, current.person) {
    current
  } else {
    none
  }
}

// Whether a plan would find nothing to do, if `current` were in effect.
spec fn is_settled(slot: Slot, current: ByRole<Duty>, team: [Text]) -> Bool {
  kept = kept_duties(slot, current, team)
  held_primary = kept.primary else busy_duty(slot, current.primary, kept.backup, team)
  held_backup = kept.backup else busy_duty(slot, current.backup, held_primary, team)
  primary = held_primary else slot.regular.primary
  backup = held_backup else slot.regular.backup
  is_left_alone = if primary.person != backup.person {
    current.primary == primary and current.backup == backup
  } else {
    current.primary == primary or current.backup.person == primary.person
  }

  is_left_alone and named_duties(slot, current, team) == kept and every person in team {
    slot.away.has(person)
      or slot.busy.has(person)
      or holds(kept.primary, person)
      or holds(kept.backup, person)
      or (kept.primary is not none and kept.backup is not none)
  }
}

proof fn plan_is_settled(draft: Draft, team: [Text], has_cap: Bool) {
  require is_finished(draft, team, has_cap)
  claim has_cap or is_settled(draft.slot, settle(draft, team), team)
}

proof fn settled_stays(draft: Draft, team: [Text], has_cap: Bool) {
  require is_sound(draft, team, has_cap)
  claim if is_settled(draft.slot, draft.slot.current, team) {
    settle(draft, team) == draft.slot.current
  }
}

proof fn settling_is_good(draft: Draft, team: [Text], has_cap: Bool) {
  require is_finished(draft, team, has_cap)
  claim is_good_plan(draft.slot, settle(draft, team), team, has_cap)
}

proof fn names_are_followed(draft: Draft, team: [Text], has_cap: Bool) {
  require is_finished(draft, team, has_cap)
  claim follows_names(draft.slot, settle(draft, team), team, has_cap)
}
