// Checks what the planner does in a world against the model.
import zone
import ../report
import ../resuming { Progress }
import ../rules
import ../samples { hour, hours }
import ../schedule { Role, Schedule }
import ../tally
import ./model {
  could_take_for, has_free_person, holder, hours_covered, is_all_well, is_covering, is_crowded_out,
  is_free, is_over_cap, is_sound, is_trading, keeps_rules, named_for, on_leave, passed_over_lines,
  takes_over_cap,
}
import ./worlds { World, first_hour, ledger_of, names, plan, states }

// Checks a whole run, given its `states`.
pub fn check_run(world: World, all: [Schedule]) {
  (start, end) = (all[0], all[all.size - 1])
  for i, write in plan(world, start) {
    expect keeps_rules(world, all[i], all[i + 1], end)
    expect rules.allows(all[i], write, end, world.leave, hour(world.now), ledger_of(world, end))

    // A run may stop here for any length of time, so only a trade may count on a later write.
    if write is :add(cover) and takes_over_cap(world, all[i], all[i + 1], cover.person) {
      expect is_trading(world, all, cover.person)
    }
  }

  expect plan(world, end).is_empty()
  expect all.all(
    state => state.overrides.all(each => not each.is_cover or each.span.end <= hour(world.end))
  )

  // No two people are left with cover that they could trade.
  for one in end.overrides {
    expect not end.overrides.any(
      other => could_take_for(world, end, one, other) and could_take_for(world, end, other, one)
    )
  }

  for at in world.now..world.end {
    for role in Role.all {
      last = holder(end, role, at)
      regular = holder(end, role, at, skips_cover: true)

      // Nobody on leave is paged on the way, unless they were at the start or are at the end.
      if not on_leave(world, holder(start, role, at).person, at)
          and not on_leave(world, last.person, at) {
        expect all.all(state => not on_leave(world, holder(state, role, at).person, at))
      }

      // Being busy never hands the pager back to someone on leave.
      first = holder(start, role, at)
      if first.is_cover
          and not last.is_cover
          and not last.is_by_hand
          and on_leave(world, last.person, at) {
        expect on_leave(world, first.person, at)
          or not start.team().has(first.person)
          or holder(end, role.other(), at).person == first.person
      }

      // A stand-in is within the cap, along with the cover that they hold then and go on to keep.
      for state in all {
        if world.cap is none or role is :primary { break }
        held = holder(state, role, at)
        if not held.is_cover or held == first or held == last { continue }
        expect not is_over_cap(
          world,
          at,
          other => other == at
            or (is_covering(state, held.person, other) and is_covering(end, held.person, other)),
        )
      }

      // No cover is left duplicated or hidden.
      copies = end.overrides.count(
        each => each.is_cover and each.role == role and each.span.start <= hour(at) < each.span.end
      )
      expect copies == if last.is_cover { 1 } else { 0 }

      // Under a cap, a stretch of new cover is one override.
      is_new = last.is_cover and last != first
      if world.cap is not none
          and is_new
          and holder(end, role, at + 1) == last
          and holder(start, role, at + 1) != last {
        expect not end.overrides.any(
          each => each.is_cover and each.role == role and each.span.end == hour(at + 1)
        )
      }

      // A named person isn't left free, and nobody ends up with new cover that isn't needed.
      if named_for(world, role, at) is some(person) {
        expect not is_free(world, end, person, at)

        // A run that's finishing a trade shared out the room when it began.
        if world.resume_from is none { expect not is_crowded_out(world, start, end, person, at) }
      }

      other_regular = holder(end, role.other(), at, skips_cover: true)
      is_needed = on_leave(world, regular.person, at) or regular.person == other_regular.person
      if is_new { expect is_needed and not regular.is_by_hand }

      // While anyone is free, everything that can be mended is, and no other cover is left.
      if not has_free_person(world, end, at) { continue }
      if regular.is_by_hand and other_regular.is_by_hand and is_needed { continue }
      expect is_sound(end, at)
      expect last.is_by_hand or not on_leave(world, last.person, at)
      expect not last.is_cover or (is_needed and not regular.is_by_hand)
    }
  }

  var needs_attention = false
  for at in world.now..world.end {
    if not is_all_well(world, end, at) { needs_attention = true }
  }

  shown =
    report.summary(end, world.leave, hours(world.now, world.end), zone.Zone.new_utc(), world.cap)
  expect shown.needs_attention == needs_attention

  lines = passed_over_lines(world, end)
  section = shown.text.cut_text("\nNeeds attention").0.cut_text("\nNamed, but not covering\n").1
  expect if lines.is_empty() { section is none } else { section == lines }

  total = tally.within(end, hours(first_hour, world.end))
  for person in names {
    expect total.of(person) == 1h * hours_covered(end, person, first_hour, world.end)
  }
}

pub fn check_every_stop(world: World) {
  all = states(world, world.schedule)
  for stopped in all {
    rerun = states(world, stopped)
    check_run(world, rerun)

    // The two plans together have to keep the cap, unless the first stopped halfway through a
    // trade.
    end = rerun[rerun.size - 1]
    is_halfway =
      stopped.team().any(person => takes_over_cap(world, world.schedule, stopped, person))
    if is_halfway {
      check_going_on(world, stopped, all[all.size - 1])
    } else {
      expect keeps_rules(world, world.schedule, end, end)
    }
  }
}

// A run that plans again in a trade, as it does after a lost reply or once the clock has moved on,
// still has to keep the cap.
fn check_going_on(world: World, halfway: Schedule, goal: Schedule) {
  start = world.schedule
  given = goal.overrides.filter(
    each => start.duty(each.role, each.span.start) != each.duty()
      and each.is_cover
      and each.span.start >= hour(world.now)
  )
  for now in world.now..=world.now + 1 {
    later = World { ..world, now, resume_from: Progress { goal, given } }
    resumed = states(later, halfway)
    check_run(later, resumed)
    end = resumed[resumed.size - 1]
    for person in start.team().filter(each => takes_over_cap(world, start, end, each)) {
      // It can't if the clock came between two changes to the first hour, and nobody can take any
      // of what the person was given.
      at_first = [start, halfway, goal].map(state => state.duties(hour(world.now)))
      expect now > world.now and at_first[0] != at_first[1] and at_first[1] != at_first[2]
      for at in now..world.end {
        if is_covering(end, person, at) and not is_covering(start, person, at) {
          expect not has_free_person(world, end, at)
        }
      }
    }
  }
}
