// A paging server for scenario tests. By default its rotations change daily, from hour 0. It
// accepts any override, as a real one would, but fails the test if a write breaks a rule.
import json { Json }
import server/scenarios { FakeResponse, PeerRequest, Peers }
import ../generated/model { holder }
import ../samples { hour, rotation }
import ../schedule { ByRole, Override, Role, Rotation, Schedule, Span }

pub data Row is Json {
  id: Text = "",
  role: Role,
  person: Text,
  start: Moment,
  end: Moment,
  note: Text = "",
}

pub shared type FakePager {
  pub primary: Text = "ann bob cat dan eve",
  pub backup: Text = "cat dan eve ann bob",
  pub time_zone: Text = "UTC",
  pub first_handoff: Moment = hour(0),
  pub shift_hours: Int = 24,
  pub rows: List<Row> = [],
  pub version: Int = 1,
  pub writes: Int = 0,
  pub is_forgetful: Bool = false,
  pub reply_delay: Duration = 0s,

  // The next writes get these replies, and aren't made. Where there's none, that write is made.
  pub refusals: List<FakeResponse?> = [],

  // When each write arrived, whether or not it was made.
  pub arrivals: List<Moment> = [],

  // People on leave, and the hours in which no write may put them back on call.
  pub must_stay_covered: List<(Text, Int, Int)> = [],

  // Someone enters this by hand just after the schedule is next read.
  pub next_by_hand: Row? = none,
}

pub FakePager is Peers {
  fn respond(edit self, request: PeerRequest) -> FakeResponse {
    if request.header("authorization") != "Bearer placeholder-token" {
      return FakeResponse { status: 401 }
    }

    if request.route == ["GET", "schedule"] {
      body = @schedule_json()
      if @next_by_hand.take() is some(row) { @add_by_hand(row) }
      return FakeResponse { body, delay_ms: @reply_delay.ms() }
    }

    @arrivals.push(Clock.now())
    if not @refusals.is_empty() and @refusals.remove(0) is some(refusal) { return refusal }
    if request.header("if-match") != "\"{@version}\"" { return FakeResponse { status: 412 } }
    before = @schedule()
    new_id = "cover/{@version}"
    match request.route {
      ["POST", "overrides"] => @rows.push(sent_row(request, new_id))
      ["PUT", "overrides", id] => @rows[@position(id)] = sent_row(request, id)
      ["DELETE", "overrides", id] => _ = @rows.remove(@position(id))
      else => panic("no such route")
    }

    after = @schedule()
    @check_write(before, after, this_hour())
    for (person, start, end) in @must_stay_covered {
      for at in start..end {
        expect Role.all.all(role => holder(after, role, at).person != person)
      }
    }

    @version += 1
    @writes += 1
    if @is_forgetful { @rows.clear() }
    body = json.object().put("id", new_id).put("version", @version).finish()
    FakeResponse { body, delay_ms: @reply_delay.ms() }
  }
}

fn sent_row(request: PeerRequest, id: Str) -> Row {
  Row { ..json.try_decode<Row>(request.body) else panic("the body is an override"), id }
}

fn FakePager.position(self, id: Str) -> Size {
  expect id.starts_with("cover")
  @rows.find_where(row => row.id == id) else panic("the override exists")
}

pub fn this_hour() -> Int { (Clock.now() - hour(0)) / 1h }

fn FakePager.check_write(self, before: Schedule, after: Schedule, now: Int) {
  first_hour = (@first_handoff - hour(0)) / 1h
  for at in first_hour..first_hour + 10 * @shift_hours by 3 {
    if holder(before, :primary, at).person != holder(before, :backup, at).person {
      expect holder(after, :primary, at).person != holder(after, :backup, at).person
    }

    for role in Role.all {
      was = holder(before, role, at)
      if was.is_by_hand or at < now { expect holder(after, role, at) == was }
    }
  }
}

pub fn FakePager.schedule(self) -> Schedule {
  rotations = ByRole { primary: @rotation_of(@primary), backup: @rotation_of(@backup) }
  overrides = @rows.filter(row => row.start < row.end).map(row => Override {
    role: row.role,
    person: row.person,
    span: Span { start: row.start, end: row.end },
    is_cover: row.id.starts_with("cover"),
  })

  Schedule { rotations, overrides }
}

fn FakePager.rotation_of(self, names: Str) -> Rotation {
  Rotation { ..rotation(names, 1h * @shift_hours), start: @first_handoff }
}

// Lists the overrides in order of time, as in "primary ann 24-48".
pub fn FakePager.listing(self) -> Text {
  @rows
    .sorted_by(row => (row.start, row.role.name))
    .map(
      row => "{row.role.name} {row.person} {(row.start - hour(0)) / 1h}-{(row.end - hour(0)) / 1h}"
    )
    .join(", ")
}

fn FakePager.schedule_json(self) -> Text {
  json.object()
    .put("version", @version)
    .put("time_zone", @time_zone)
    .put("primary", rotation_json(@rotation_of(@primary)))
    .put("backup", rotation_json(@rotation_of(@backup)))
    .put("overrides", @rows)
    .finish()
}

data RotationJson is Json { start: Moment, shift_minutes: Int, people: List<Text> }

fn rotation_json(turns: Rotation) -> RotationJson {
  RotationJson { start: turns.start, shift_minutes: turns.shift / 1m, people: turns.people }
}

pub fn row(role: Role, person: Str, start: Int, end: Int) -> Row {
  Row { role, person, start: hour(start), end: hour(end) }
}

pub fn FakePager.add_by_hand(edit self, entered: Row) {
  @version += 1
  @rows.push(Row { ..entered, id: "hand{@version}" })
}
