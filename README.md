# On-Call Leave Cover

A command that turns approved leave into on-call cover. It reads a leave file and a paging server's
schedule, chooses substitutes, and adds, cuts and removes its own overrides until the two agree.
Then it prints the timeline and each person's hours of cover. It keeps no state of its own, so run
it as often as you like, and run it again if it was stopped.

## Try it

Build it with `stet build`. The demo server has a team of five, writes some sample leave, and stops
after ten minutes.

    python3 demo/pager.py 8080 tmp/leave.csv &
    sleep 1
    export PAGER_URL=http://127.0.0.1:8080 PAGER_TOKEN=demo
    tmp/main tmp/leave.csv --days 14 --dry-run
    tmp/main tmp/leave.csv --days 14

| Option | Meaning |
|-|-|
| `--dry-run` | Show what would change, and change nothing. |
| `--days N` | Plan N days ahead, 90 by default, and on to the end of that primary shift and of any existing cover. |
| `--rest HOURS` | The time off call that a substitute should have before and after, 12 by default. |
| `--cap HOURS` | The most cover to give anyone in any 168 hours in a row, as a whole number from 1 to 168. There's no cap by default. |

| Exit code | Meaning |
|-|-|
| 0 | Everything is covered, as far ahead as it planned. |
| 1 | It did what it could, and lists the rest under "Needs attention". |
| 2 | An option, a setting or the leave file is wrong. |
| 3 | The server couldn't be read or didn't take the changes, the leave file changed during the run, or a trade was held up and left someone over the cap. Some changes may have been made. |
| 101 | The output couldn't be written, or a write failed the check below. Some changes may have been made. |

## The leave file

    person,first_day,last_day,status
    bob,2027-01-13,2027-01-15,approved
    eve,2027-02-02 13:00,2027-02-02,approved
    cat,2027-02-02 18:00,2027-02-02 21:00,busy

Both days are included, from midnight to midnight in the schedule's time zone. Either day may also
have a time in that zone, written exactly as `2027-02-02 18:00`, from 00:00 to 23:59. The row starts
at the first time and ends just before the last, and it has to end after it starts. Where the clocks
show a time twice, a start takes the earlier and an end the later. A time that they skip means the
moment that they jump.

The status is `approved`, `busy`, `pending`, `declined` or `canceled`, and the last three have no
effect. The file has to list all of the leave, because cover that no approved row calls for is removed.

`busy` means "don't choose me then". You keep your own turns and any overrides entered by hand. Cover
that you already hold passes to someone else, for just that time. If nobody can take it, it stays with
you, and is listed under "Needs attention". Where you're both busy and on leave, you're on leave.

The file may have one more column, `substitute`, to [name who covers](#naming-a-substitute).

If the file changes during a run, the run stops before it sends another write, or sends one again, so
that it doesn't undo a newer run's work. Leave from a pipe is only read once, so don't let such runs
overlap.

## Who covers

Cover is handed out a shift at a time, to someone in either rotation who isn't on leave, busy or in
the other role. Among those, a named substitute comes first. Otherwise it prefers, in this order:

1. the longest break from duty on the shorter side, where any of `--rest` or more is as good as another
2. whoever can take the most of the gap
3. the fewest hours of cover, over the last 90 days and all that's planned
4. the first name in order

Cover then stays with its substitute for as long as it's needed and they can do it, unless
someone else is named for it.

With `--cap`, what someone can take of a gap ends where they'd pass the cap in any 168 hours in a row,
and the remainder is handed out in the same way. The cap counts cover in both roles, served or planned,
before or after the gap. Your own turns and overrides entered by hand don't count. It takes away no
existing cover, but lists under "Needs attention" any that's still to come in 168 hours that are over it.
The cap isn't remembered, so give it on every run. Where new cover needs the room that someone's old
cover takes, the old cover goes first, so a run can be slow or stopped without taking them over the cap.

If people are busy for their own cover or named for each other's, and only have room once they give
theirs up, they trade all at once, even if they're exactly at the cap. Halfway through a trade, one of them
holds both stretches. If the run stops there, run it again soon, which usually finishes the trade. **A trade
that's stopped halfway can't always be put right later,** as when both stretches have been served, or
several people's cover is tangled. The excess is then listed under "Needs attention", and stays. A run
that's held up in a trade for that long exits with 3.

Busy rows and the cap also bind the third person who stands in while two others swap roles. Where they
leave nobody, the person on leave stays on call until the first minute that somebody can cover, and
that's listed with "nobody is free within their limits". A swap that's interrupted, as by a lost reply
or someone else's edit, may leave its stand-in with the cover.

## Naming a substitute

If you've agreed who will cover, put their name in the `substitute` column. An empty cell names nobody.

    person,first_day,last_day,status,substitute
    bob,2027-02-01,2027-02-05,approved,eve
    bob,2027-02-03 18:00,2027-02-03,approved,fay
    cat,2027-02-08,2027-02-12,approved,

- They're the first choice for all of the cover that the row calls for, in either role, whatever their
  rest or hours. So they may get several shifts in a row.
- Cover that has already gone to someone else passes to them, and passes on again if you change the
  name. Emptying the cell leaves it where it is, unless an earlier row names someone for that time.
  Then it passes to them.
- A name applies to your own turns, and not to cover that you hold for someone else.
- Where your approved rows overlap, the last one that names someone decides. Above, Fay covers on
  Wednesday evening, and Eve before and after.
- In an approved row that isn't over, the name has to be in either rotation, spelled as the server
  does. Otherwise the run is refused with exit 2, and writes nothing. In any other row, it's ignored.
- It's ordinary cover: it counts toward their hours and the cap, and is removed if you cancel. It has
  first call on their room under the cap, including any that the same run frees.

They aren't given it while they're on leave, busy, in the other role or at the cap. That time is covered
as if you had named nobody. If they're named for the backup, but nobody else can cover the primary, they
cover the primary.

After the tallies, a run lists each stretch in which another substitute covers a turn that someone is
named for. That doesn't change the exit code. If nobody covers it, it's under "Needs attention" instead.

    Named, but not covering
    Wed 2027-02-03 00:00 CET  Thu 2027-02-04 00:00 CET  eve is named for bob, but cat is covering primary

## The paging server

Every request has `Authorization: Bearer $PAGER_TOKEN`. Times are RFC 3339. `GET /schedule` returns:

    {"version": 7, "time_zone": "Europe/Berlin",
     "primary": {"start": "2027-01-04T08:00:00Z", "shift_minutes": 10080, "people": ["ann", "bob", "cat"]},
     "backup": {"start": "2027-01-04T08:00:00Z", "shift_minutes": 10080, "people": ["cat", "ann", "bob"]},
     "overrides": [{"id": "o1", "role": "primary", "person": "dan",
                    "start": "2027-01-05T08:00:00Z", "end": "2027-01-06T08:00:00Z", "note": "swap"}]}

Overrides are listed oldest first, past ones included, and where they overlap the newest wins. One that
ends as it starts is ignored, and left on the server. One that ends before it starts stops the run.

| Write | Body | Reply |
|-|-|-|
| `POST /overrides` adds the newest | `role`, `person`, `start`, `end`, `note` | `id`, `version` |
| `PUT /overrides/ID` changes one in its place | the same | `version` |
| `DELETE /overrides/ID` | | `version` |

Each write has `If-Match: "VERSION"`, and the server must refuse it with 412 if anything in the
schedule has changed since. The command knows its own overrides by their `note`.

## What's proved, and what isn't

**Checked before every write,** by src/rules.stet, which stops the run if the write would:

- give one person both roles at a moment when they didn't have both
- newly put someone on cover during their own leave, or while they're busy
- newly put someone on cover in any 168 hours in which the finished plan has them over the cap
- let the pager fall back to someone on leave, unless the finished plan has them there too, because
  nobody is free within their limits, or by an override entered by hand
- change, remove or hide an override entered by hand
- change who was on call before this minute

If a write only fails the check because time has passed since it was planned, the run plans again.
The clock is read before a write is first sent, so one that's slow or retried can still arrive late.

A run first makes a *plan* of who should be on call, and then sends the writes that carry it out.
**The proofs about who covers are about the plan. That the writes carry it out is only tested.** Under a
cap, a plan takes several rounds, and the proofs are about each round's choices. Trades, and how the rounds
are put together, are only tested, though their writes pass the same check.

| What | Proved | Only tested |
|-|-|-|
| The check | No write is sent without passing it, and a dry run sends none. A write that passes does none of the things listed above, at any moment. For the cap, it counts the finished plan's cover exactly, in every 168 hours that touch the time being planned. | That a write changes the schedule as the check supposes. That planned writes pass it, and stay within the time being planned. That it's given the right finished plan. |
| The leave file | Each time that a write is sent, or sent again, the file has passed its check for changes since the request before. | That the check notices a change, and that no wait comes between it and the write. |
| Who is on call | It's the newest override that applies. | Whose turn it is in a rotation. |
| Who is chosen | Outside a trade, new cover, named or not, only replaces a rotation's turn whose person is on leave or has both roles. A new substitute is in a rotation, and isn't on leave, busy or in the other role at any moment of their cover. Without a cap, a turn only stays with someone on leave if nobody is free. | Who is preferred, and when a busy person's cover passes on. Who takes what in a trade. Under a cap, that the plan keeps to it, and leaves no gap that somebody has room for. |
| Stand-ins | The stand-in for a swap isn't on leave, busy or in the other role. | That they're in a rotation, and that their time fits the cap. |
| Named substitutes | Without a cap, the person you name gets your turn, if they're in a rotation and neither on leave nor busy. Where your rows overlap, the last name counts. They may have the other role instead, but only if it's their own, they already had it, or it's a primary that names them too or has nobody else. | Reading and checking the names. That two people who are named for each other's role swap. How much the named person gets under a cap. |
| Reruns | Once a plan made without a cap is carried out, a later plan changes nobody's duty in the time that the first one planned, whatever its options. The rotations, the overrides entered by hand and the leave file have to be as they were. | That such a rerun finds no trade to make, and sends no writes. A rerun after a plan made with a cap. That emptying a `substitute` cell moves no cover, unless an earlier row names someone for the same time. |
| Tallies | "Last 90 days" and "Planned" are each person's exact time on call as cover, however many overrides hold it, and no moment is in both. The hours that substitutes are chosen by count no duty twice. | Printing them and their total. That the hours used for choosing leave none out. |
| Requests | Each one has the method, id and version of the write that was checked. None has the id of an override that was read as entered by hand, which leaves out those that end as they start. (That the server's ids are unique is checked at run time.) | Telling cover by its note, putting an id in a URL, and the JSON that's read and sent. |

The proofs take the schedule and the leave as the program has read them, and rely on the server keeping
to the API above. They don't say that a run finishes.

**That a whole run ends within the cap isn't proved.** The check on each write counts on the rest of the
plan being carried out. It's tested that no write outside a trade takes anyone over the cap, and every run
checks the cover that it gave before it finishes.

**Also only tested:**

- reading the leave file, and placing its days and times in the zone
- the timeline, the lists of names that were passed over and of what needs attention, and the exit codes
- runs that are killed, lose replies or race each other
- runs that come hours or days apart, while leave, names, rotations and overrides change

Generated teams are compared hour by hour with a model, in src/generated/.

With 50 people, two shifts a day and 30 years of leave, a run of 4,000 writes to a local server took
about 5 seconds. With 11,000 busy rows and `--cap 6` as well, 8,000 writes took about 35. A cap is slow
if shifts last only a minute or two. Under a cap, adding names to half of those 30 years took about two
minutes, and three years with a trade every fortnight took under a second. Three people who are minutes
from the cap, and have to change roles as they trade, can take a few seconds.
