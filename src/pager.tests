import random
import system { FakeDisk }
import ./samples { by_hand, cover, daily, hour, hours }

with Fs, Disk, FileInfo, FileControl = FakeDisk.new()

const sample = `
  {"version": 7, "time_zone": "UTC",
  "primary": {"start": "2027-03-01T00:00:00Z", "shift_minutes": 1440, "people": ["ann"]},
  "backup": {"start": "2027-03-01T01:00:00+01:00", "shift_minutes": 1440, "people": ["bob"]},
  "overrides": [
    {"id": "a", "role": "backup", "person": "dan",
     "start": "2027-03-01T00:00:00Z", "end": "2027-03-01T01:00:00Z"},
    {"id": "b", "role": "primary", "person": "cat",
     "start": "2027-03-01T03:00:00.000+01:00", "end": "2027-03-01T05:00:00Z",
     "note": "leave-cover: cat as primary from 2027-03-01T02:00:00Z to 2027-03-01T05:00:00Z"}]}
  `

fn test_pager() -> Pager {
  Pager { api: web.Client { site: web.site("https://pager.example") } }
}

fn read_from(body: Str) -> Snapshot {
  with Http = web.FakeHttp { replies: [web.reply(200, body)] } { test_pager().read() }
}

test "cover is known by its note, however the server spells its times" {
  expect read_from(sample).schedule
    == daily("ann", "bob", [by_hand(:backup, "dan", 0, 1), cover(:primary, "cat", 2, 5)])
}

test "cover that someone has edited counts as entered by hand" {
  (was, becomes) = each(
    (`"person": "cat"`, `"person": "eve"`),
    (`"role": "primary"`, `"role": "backup"`),
    (`"end": "2027-03-01T05`, `"end": "2027-03-01T04`),
    ("leave-cover:", "Keep this. leave-cover:"),
  )
  expect not read_from(sample.replace(was, becomes)).schedule.overrides[1].is_cover
}

test "a schedule that makes no sense is refused" {
  (was, becomes) = each(
    (`["ann"]`, "[]"),
    ("1440", "0"),
    ("UTC", "Mars/Olympus"),
    (`"id": "b"`, `"id": "a"`),
    (`"role": "backup"`, `"role": "third"`),
    (`"end": "2027-03-01T01`, `"end": "2027-02-28T23`),
    (`"overrides"`, `"others"`),
  )
  expect read_from(sample.replace(was, becomes)) fails error.Error { .. }
}

test "overrides that put nobody on call make no difference to what's read" (seed: u64) {
  var rng = random.new(seed), body = json.decode<ScheduleBody>(sample)
  for i in 0..=rng.below(4) {
    // They fall among the sample's overrides, or centuries away.
    at = Timestamp.of(hour((rng.below(12) - 4) * [1, 4_000_000][rng.below(2)]))
    (role, person) = (Role.all[rng.below(2)], ["cat", "zed"][rng.below(2)])
    like_cover = "leave-cover: {person} as {role.name} from {at} to {at}"
    note: Text? = if rng.below(2) == 0 { like_cover } else { none }
    row = StoredOverride { id: "{i}", role, person, start: at, end: at, note }
    body.overrides.insert(rng.below(body.overrides.size + 1), row)
  }

  (found, expected) = (read_from(json.encode(body)), read_from(sample))
  expect found.schedule == expected.schedule and found.ids == expected.ids
}

test "an override that's left out still can't share its id" {
  emptied = sample.replace(`"end": "2027-03-01T01`, `"end": "2027-03-01T00`)
  expect read_from(emptied.replace(`"id": "b"`, `"id": "a"`)) fails error.Error { .. }
}

test "less than a microsecond is no time, unless it's backward" {
  (start, end) = (`"2027-03-01T00:00:00Z", "end"`, `"2027-03-01T01:00:00Z"`)
  expect read_from(sample.replace(end, `"2027-03-01T00:00:00.000000001Z"`)).ids == ["b"]
  expect read_from(
    sample.replace(start, `"2027-03-01T01:00:00.000000001Z", "end"`)
  ) fails error.Error { .. }
}

// Makes the writes on the sample, and lists the requests. The server gives each new override `id`.
fn requests_for(writes: [Write], id: Str) -> List<Text> {
  io.save("leave.csv", "person,first_day,last_day,status")
  leave_file = leave.read("leave.csv")
  var snapshot = read_from(sample)
  replies = List.filled_by(
    writes.size,
    i => web.reply(200, json.object().put("id", id).put("version", 20 + i).finish()),
  )
  with Http = web.FakeHttp { replies } {
    for write in writes { test_pager().write(edit snapshot, write, leave_file) }
    Http.sent.map(sent => "{sent.method} {sent.url} {sent.header("if-match") else ""}")
  }
}

test "a write names the right id after the positions have shifted" {
  expect requests_for([:add(cover(:backup, "eve", 6, 9)), :remove(1), :cut(1, hours(6, 7))], "c/1")
    == [
      `POST https://pager.example/overrides "7"`,
      `DELETE https://pager.example/overrides/b "20"`,
      `PUT https://pager.example/overrides/c%2F1 "21"`,
    ]
}

test "new cover isn't trusted with the id of another override" {
  expect requests_for(
    [:add(cover(:backup, "eve", 6, 9)), :remove(2)],
    each("a", "b"),
  ) fails error.Error { .. }
}
