import ./samples { by_hand, cover, daily }

const sample = `
  {"version": 7, "time_zone": "UTC",
  "primary": {"start": "2027-03-01T00:00:00Z", "shift_minutes": 1440, "people": ["ann"]},
  "backup": {"start": "2027-03-01T01:00:00+01:00", "shift_minutes": 1440, "people": ["bob"]},
  "overrides": [
    {"id": "a", "role": "backup", "person": "dan",
     "start": "2027-03-01T00:00:00Z", "end": "2027-03-01T01:00:00Z"},
    {"id": "b", "role": "primary", "person": "cat",
     "start": "2027-03-01T03:00:00.000+01:00", "end": "2027-03-01T05:00:00Z",
     "note": "leave-cover: cat as primary from 2027-03-01T02:00:00Z to 2027-03-01T05:00:00Z"}]}
  `

fn test_pager() -> Pager {
  Pager { api: web.Client { site: web.site("https://pager.example") } }
}

fn read_from(body: Str) -> Snapshot {
  with Http = web.FakeHttp { replies: [web.reply(200, body)] } { test_pager().read() }
}

test "cover is known by its note, however the server spells its times" {
  expect read_from(sample).schedule
    == daily("ann", "bob", [by_hand(:backup, "dan", 0, 1), cover(:primary, "cat", 2, 5)])
}

test "cover that someone has edited counts as entered by hand" {
  (was, becomes) = each(
    (`"person": "cat"`, `"person": "eve"`),
    (`"role": "primary"`, `"role": "backup"`),
    (`"end": "2027-03-01T05`, `"end": "2027-03-01T04`),
    ("leave-cover:", "Keep this. leave-cover:"),
  )
  expect not read_from(sample.replace(was, becomes)).schedule.overrides[1].is_cover
}

test "a schedule that makes no sense is refused" {
  (was, becomes) = each(
    (`["ann"]`, "[]"),
    ("1440", "0"),
    ("UTC", "Mars/Olympus"),
    (`"id": "b"`, `"id": "a"`),
    (`"role": "backup"`, `"role": "third"`),
    (`"end": "2027-03-01T01`, `"end": "2027-03-01T00`),
    (`"overrides"`, `"others"`),
  )
  expect read_from(sample.replace(was, becomes)) fails error.Error { .. }
}
