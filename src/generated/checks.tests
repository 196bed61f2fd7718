// Checks what the planner does in a world against the model.
import zone
import ../report
import ../resuming { Progress }
import ../rules
import ../samples { hour, hours }
import ../schedule { Role, Schedule }
import ../tally
import ./model {
  calls_for_cover, could_take_for, has_free_person, holder, hours_covered, is_all_well, is_covering,
  is_crowded_out, is_free, is_over_cap, is_sound, is_trading, keeps_rules, named_for, on_leave,
  passed_over_lines, takes_over_cap, team_of,
}
import ./worlds { World, first_hour, ledger_of, names, plan, states }

// Checks a whole run, given its `states`.
pub fn check_run(world: World, schedules: [Schedule]) {
  run = Run { world, schedules, start: schedules[0], end: schedules[schedules.size - 1] }
  run.check_writes()
  run.check_rerun()
  run.check_window()
  run.check_no_trade_is_left()
  for at in world.now..world.end {
    for role in Role.all {
      run.check_no_fallback(role, at)
      run.check_overrides_are_tidy(role, at)
      run.check_named_person(role, at)
      run.check_new_cover_is_needed(role, at)
      run.check_all_is_mended(role, at)
    }

    run.check_stand_ins(at)
  }

  run.check_report()
  run.check_tallies()
}

// `schedules` has the one before the first write, which is `start`, and the one after each write.
data Run { world: World, schedules: [Schedule], start: Schedule, end: Schedule }

// ## On the way

// Each write also has to pass the program's own check, or a real run would stop at it.
fn Run.check_writes(self) {
  ledger = ledger_of(@world, @end)
  for i, write in plan(@world, @start) {
    (before, after) = (@schedules[i], @schedules[i + 1])
    expect keeps_rules(@world, before, after, @end)
    expect rules.allows(before, write, @end, @world.leave, hour(@world.now), ledger)

    // A run may stop here for any length of time, so only a trade may count on a later write.
    if write is :add(cover) and takes_over_cap(@world, before, after, cover.person) {
      expect is_trading(@world, @schedules, cover.person)
    }
  }
}

// No cover ever reaches past the time that's planned.
fn Run.check_window(self) {
  for state in @schedules {
    expect state.overrides.all(each => not each.is_cover or each.span.end <= hour(@world.end))
  }
}

fn Run.check_no_fallback(self, role: Role, at: Int) {
  (first, last) = (holder(@start, role, at), holder(@end, role, at))

  // Nobody on leave is paged on the way, unless they were at the start or are at the end.
  if not on_leave(@world, first.person, at) and not on_leave(@world, last.person, at) {
    expect @schedules.all(state => not on_leave(@world, holder(state, role, at).person, at))
  }

  // Being busy never hands the pager back to someone on leave.
  if first.is_cover
      and not last.is_cover
      and not last.is_by_hand
      and on_leave(@world, last.person, at) {
    expect on_leave(@world, first.person, at)
      or not team_of(@start).has(first.person)
      or holder(@end, role.other(), at).person == first.person
  }
}

// A stand-in is within the cap, along with the cover that they hold then and go on to keep.
fn Run.check_stand_ins(self, at: Int) {
  if @world.cap is none { return }
  (first, last) = (holder(@start, :backup, at), holder(@end, :backup, at))
  for state in @schedules {
    held = holder(state, :backup, at)
    if not held.is_cover or held == first or held == last { continue }
    expect not is_over_cap(
      @world,
      at,
      other => other == at
        or (is_covering(state, held.person, other) and is_covering(@end, held.person, other)),
    )
  }
}

// ## At the end

fn Run.check_rerun(self) { expect plan(@world, @end).is_empty() }

// No two people are left with cover that they could trade.
fn Run.check_no_trade_is_left(self) {
  for one in @end.overrides {
    expect not @end.overrides.any(
      other => could_take_for(@world, @end, one, other) and could_take_for(@world, @end, other, one)
    )
  }
}

fn Run.check_overrides_are_tidy(self, role: Role, at: Int) {
  last = holder(@end, role, at)

  // No cover is left duplicated or hidden.
  copies = @end.overrides.count(
    each => each.is_cover and each.role == role and each.span.start <= hour(at) < each.span.end
  )
  expect copies == if last.is_cover { 1 } else { 0 }

  // Under a cap, a stretch of new cover is one override.
  if @world.cap is not none
      and @has_new_cover(role, at)
      and @has_new_cover(role, at + 1)
      and holder(@end, role, at + 1) == last {
    expect not @end.overrides.any(
      each => each.is_cover and each.role == role and each.span.end == hour(at + 1)
    )
  }
}

fn Run.has_new_cover(self, role: Role, at: Int) -> Bool {
  last = holder(@end, role, at)
  last.is_cover and last != holder(@start, role, at)
}

// A named person isn't left free, and their room hasn't gone to other cover.
fn Run.check_named_person(self, role: Role, at: Int) {
  person = named_for(@world, role, at) else return
  expect not is_free(@world, @end, person, at)

  // A run that's finishing a trade shared out the room when it began.
  if @world.resume_from is none { expect not is_crowded_out(@world, @start, @end, person, at) }
}

fn Run.check_new_cover_is_needed(self, role: Role, at: Int) {
  if not @has_new_cover(role, at) { return }
  expect calls_for_cover(@world, role, at)
  expect not holder(@end, role, at, skips_cover: true).is_by_hand
}

// While anyone is free, everything that can be mended is, and no other cover is left.
fn Run.check_all_is_mended(self, role: Role, at: Int) {
  if not has_free_person(@world, @end, at) { return }
  is_needed = calls_for_cover(@world, role, at)
  by_hand = Role.all.filter(either => holder(@end, either, at, skips_cover: true).is_by_hand)
  if by_hand.size == 2 and is_needed { return }

  last = holder(@end, role, at)
  expect is_sound(@end, at)
  expect last.is_by_hand or not on_leave(@world, last.person, at)
  expect not last.is_cover or (is_needed and not by_hand.has(role))
}

// ## What's printed

fn Run.check_report(self) {
  var needs_attention = false
  for at in @world.now..@world.end {
    if not is_all_well(@world, @end, at) { needs_attention = true }
  }

  window = hours(@world.now, @world.end)
  shown = report.summary(@end, @world.leave, window, zone.Zone.new_utc(), @world.cap)
  expect shown.needs_attention == needs_attention

  lines = passed_over_lines(@world, @end)
  section = shown.text.cut_text("\nNeeds attention").0.cut_text("\nNamed, but not covering\n").1
  expect if lines.is_empty() { section is none } else { section == lines }
}

fn Run.check_tallies(self) {
  total = tally.within(@end, hours(first_hour, @world.end))
  for person in names {
    expect total.of(person) == 1h * hours_covered(@end, person, first_hour, @world.end)
  }
}

// ## Runs that stop partway

// Checks a run, and a rerun from after each of its writes.
pub fn check_every_stop(world: World) {
  schedules = states(world, world.schedule)
  for stopped in schedules {
    rerun = states(world, stopped)
    check_run(world, rerun)

    // The two plans together have to keep the cap, unless the first stopped halfway through a
    // trade.
    end = rerun[rerun.size - 1]
    is_halfway =
      team_of(stopped).any(person => takes_over_cap(world, world.schedule, stopped, person))
    if is_halfway {
      check_going_on(world, stopped, schedules[schedules.size - 1])
    } else {
      expect keeps_rules(world, world.schedule, end, end)
    }
  }
}

// A run that plans again in a trade, as it does after a lost reply or once the clock has moved on,
// still has to keep the cap.
fn check_going_on(world: World, halfway: Schedule, goal: Schedule) {
  start = world.schedule
  given = goal.overrides.filter(
    each => not start.has_in_effect(each) and each.is_cover and each.span.start >= hour(world.now)
  )
  for now in world.now..=world.now + 1 {
    later = World { ..world, now, resume_from: Progress { goal, given } }
    resumed = states(later, halfway)
    check_run(later, resumed)
    end = resumed[resumed.size - 1]
    for person in team_of(start).filter(each => takes_over_cap(world, start, end, each)) {
      // It can't if the clock came between two changes to the first hour, and nobody can take any
      // of what the person was given.
      at_first =
        [start, halfway, goal].map(state => Role.all.map(role => holder(state, role, world.now)))
      expect now > world.now and at_first[0] != at_first[1] and at_first[1] != at_first[2]
      for at in now..world.end {
        if is_covering(end, person, at) and not is_covering(start, person, at) {
          expect not has_free_person(world, end, at)
        }
      }
    }
  }
}
