// Under a cap, splits a plan into stages, so that nobody gets new cover until the old cover whose
// room it needs has gone. They would go on serving that if the run were slow or stopped.
import ./ledger { Cap, Ledger }
import ./routes { Course, Route, new_cover, stand_in_cover }
import ./schedule { Duty, Override, Role, people_covering }

// Passes each stage to `follow`, until all of the new cover is in. Leaves what remains of the
// course. `served` has the cover from before it begins.
pub fn for_each(edit course: Course, served: Ledger, follow: fn([Route])) {
  var waiting = in_pieces(course)
  if not admit(edit waiting, course, served).is_empty() {
    // Cover that's no longer needed goes first, before any more of it is served.
    additions = stand_in_cover(course.routes) + new_cover(course.routes)
    follow(course.advance(each => each.without(additions)))
  }

  loop {
    put_off = admit(edit waiting, course, served)
    if put_off.is_empty() { break }
    stage = course.advance(each => each.without(put_off))
    if stage.any(each => each.planned != each.current) {
      follow(stage)
    } else if waiting.is_empty() {
      break
    } else {
      begin_trade(edit waiting, course, served.cap)
    }
  }

  follow(course.advance(each => each.only_adding()))
}

// Returns the new cover, with any that has to follow a swap cut off from the rest of its stretch.
fn in_pieces(course: Course) -> List<Override> {
  Role.all.flat_map(
    role => course.routes
      .chunks_by(each => course.waits_for_swap(role, each.span.start))
      .flat_map(run => new_cover(run).filter(cover => cover.role == role))
  )
}

// Takes out of `waiting` the cover that fits beside all that its person holds, or is about to.
// Returns the rest, along with the stand-ins who don't fit.
fn admit(edit waiting: List<Override>, course: Course, take held: Ledger) -> List<Override> {
  for each in course.routes {
    for person in people_covering(each.current) { held.add(person, each.span) }
  }

  for role in Role.all {
    for each in course.routes {
      duty = each.planned.of(role)
      if duty.source is :cover
          and duty != each.current.of(role)
          and not waiting.any(cover => cover.applies(role, each.span.start)) {
        held.add(duty.person, each.span)
      }
    }
  }

  stand_ins = stand_in_cover(course.routes).filter(cover => not add_if_room(edit held, cover))
  waiting.retain(
    cover => course.waits_for_swap(cover.role, cover.span.start)
      or not add_if_room(edit held, cover)
  )
  stand_ins + waiting
}

fn add_if_room(edit held: Ledger, cover: Override) -> Bool {
  has_room = held.reach(cover.person, cover.span) == cover.span.end
  if has_room { held.add(cover.person, cover.span) }
  has_room
}

// In a trade, each stretch waits for the others, so one has to go in before there's room. That's
// the earliest, so that whatever its person is giving up hasn't begun.
fn begin_trade(edit waiting: List<Override>, course: Course, cap: Cap) {
  waiting.sort_by(cover => (course.waits_for_swap(cover.role, cover.span.start), cover.span.start))
  routes = course.routes
  var at = 0
  while not awaited(at, waiting, routes, cap)
      .all(other => awaited(other, waiting, routes, cap).has(at)) {
    at += 1
  }

  _ = waiting.remove(at)
}

// Returns the position of some waiting cover, and of all that it waits for, however indirectly.
fn awaited(first: Int, waiting: [Override], routes: [Route], cap: Cap) -> List<Int> {
  var found: List<Int> = [first], done = 0
  while done < found.size {
    for at, other in waiting {
      if makes_room(other, waiting[found[done]], routes, cap) { _ = found.push_unique(at) }
    }

    done += 1
  }

  found
}

// Whether the person who is waiting for `cover` can't give up some near it until `relief` goes in.
fn makes_room(relief: Override, cover: Override, routes: [Route], cap: Cap) -> Bool {
  if not cap.is_near(relief.span, cover.span) { return false }
  (role, held) = (relief.role, Duty { person: cover.person, source: :cover })
  for each in routes[routes.partition_point(each => each.span.start < relief.span.start)..] {
    if each.span.start >= relief.span.end { break }
    if people_covering(each.planned).has(cover.person) { continue }
    frees_other_role = each.planned.of(role.other()).person == each.current.of(role).person
    if each.current.of(role) == held
        or (frees_other_role and each.current.of(role.other()) == held) {
      return true
    }
  }

  false
}
