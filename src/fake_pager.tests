// A paging server for scenario tests. Its rotations change daily, from hour 0.
import json { Json }
import server/scenarios { FakeResponse, PeerRequest, Peers }
import ./samples { daily, hour }
import ./schedule { Override, Role, Schedule, Span }

pub data Row is Json {
  id: Text = "",
  role: Role,
  person: Text,
  start: Moment,
  end: Moment,
  note: Text = "",
}

pub shared type FakePager {
  pub primary: Text = "ann bob cat dan eve",
  pub backup: Text = "cat dan eve ann bob",
  pub rows: List<Row> = [],
  pub version: Int = 1,
}

pub FakePager is Peers {
  fn respond(edit self, request: PeerRequest) -> FakeResponse {
    if request.header("authorization") != "Bearer placeholder-token" {
      return FakeResponse { status: 401 }
    }

    if request.route == ["GET", "schedule"] { return FakeResponse { body: @schedule_json() } }
    FakeResponse { status: 404 }
  }
}

fn FakePager.schedule_json(self) -> Text {
  json.object()
    .put("version", @version)
    .put("time_zone", "UTC")
    .put("primary", rotation_json(@primary))
    .put("backup", rotation_json(@backup))
    .put("overrides", @rows)
    .finish()
}

data RotationJson is Json { start: Moment, shift_minutes: Int, people: List<Text> }

fn rotation_json(names: Str) -> RotationJson {
  RotationJson { start: hour(0), shift_minutes: 1440, people: names.words().map(name => "{name}") }
}

pub fn FakePager.enter_by_hand(edit self, role: Role, person: Str, start: Int, end: Int) {
  @version += 1
  @rows.push(Row { id: "hand{@version}", role, person, start: hour(start), end: hour(end) })
}
