# On-Call Leave Cover

This command finds substitutes for people whose leave falls on their on-call shifts. It's for a team
whose paging server has a primary and a backup rotation, along with *overrides*, which put someone else
on call for a while.

It reads a leave file and the server's schedule, and chooses substitutes by their rest and the hours that
they've already covered. The time that it gives them is called *cover*. It adds, shortens and removes
its own overrides until the server agrees with the file, and leaves alone any that were entered by hand.
It keeps no state of its own, so run it as often as you like, and run it again if it was stopped.

## Try it

Run these lines from the project's folder. They build the command and start a demo server, which has a
team of five, writes some sample leave for Bob and Eve, and stops after ten minutes.

    stet build
    python3 demo/pager.py 8080 tmp/leave.csv &
    sleep 1
    export PAGER_URL=http://127.0.0.1:8080 PAGER_TOKEN=demo
    tmp/main tmp/leave.csv --days 21

The command prints the changes that it made, who is now on call, and each person's hours of cover. The
demo's dates follow the day that you run it. This is part of what it printed on 2027-01-08:

    Add ann as primary, Wed 2027-01-13 00:00 UTC to Sat 2027-01-16 00:00 UTC
    Add bob as backup, Tue 2027-01-19 00:00 UTC to Thu 2027-01-21 00:00 UTC

    Timeline
    From                      To                        Primary        Backup
    ...
    Mon 2027-01-11 09:00 UTC  Wed 2027-01-13 00:00 UTC  bob            dan
    Wed 2027-01-13 00:00 UTC  Sat 2027-01-16 00:00 UTC  ann (for bob)  dan
    Sat 2027-01-16 00:00 UTC  Mon 2027-01-18 09:00 UTC  bob            dan
    ...

    Cover
    Person  Last 90 days  Planned  Total
    ann             0h00    72h00  72h00
    bob             0h00    48h00  48h00
    ...

Run the last line again, and it says "No changes needed." For your own team, set `PAGER_URL` and
`PAGER_TOKEN` to those of [your server](#the-paging-server), and begin with `--dry-run`.

| Option | Meaning |
|-|-|
| `--dry-run` | Show what would change, and change nothing. |
| `--days N` | Plan N days ahead, 90 by default, and on to the end of that primary shift and of any existing cover. |
| `--rest HOURS` | The time off call that a substitute should have before and after, 12 by default. |
| `--cap HOURS` | The most cover to give anyone in any 168 hours in a row, as a whole number from 1 to 168. There's no cap by default. |

| Exit code | Meaning |
|-|-|
| 0 | Everything is covered, as far ahead as it planned. |
| 1 | It did what it could, and lists the rest under "Needs attention". |
| 2 | An option, a setting or the leave file is wrong. |
| 3 | The server couldn't be read or didn't take the changes, the leave file changed during the run, or the run was held up and left someone over the cap. Some changes may have been made. |
| 101 | The output couldn't be written, or a write failed [its check](#the-check-before-every-write). Some changes may have been made. |

## The leave file

The leave file is CSV, with a row for each time that someone is away or busy.

    person,first_day,last_day,status
    bob,2027-01-13,2027-01-15,approved
    eve,2027-02-02 13:00,2027-02-02,approved
    cat,2027-02-02 18:00,2027-02-02 21:00,busy

Both days are included, from midnight to midnight in the schedule's time zone. Either day may also
have a time in that zone, written exactly as `2027-02-02 18:00`, from 00:00 to 23:59. The row starts
at the first time and ends just before the last, and it has to end after it starts. Where the clocks
show a time twice, a start takes the earlier and an end the later. A time that they skip means the
moment that they jump.

The status is `approved`, `busy`, `pending`, `declined` or `canceled`, and the last three have no
effect. The file has to list all of the leave, because cover that no approved row calls for is removed.

`busy` means "don't choose me then". You keep your own turns and any overrides entered by hand. Cover
that you already hold passes to someone else, for just that time. If nobody can take it, it stays with
you, and is listed under "Needs attention". Where you're both busy and on leave, you're on leave.

The file may have one more column, `substitute`, to [name who covers](#naming-a-substitute).

If the file changes during a run, the run stops before it sends another write, or sends one again, so
that it doesn't undo a newer run's work.

## Who covers

Cover is handed out a shift at a time, to someone in either rotation who isn't on leave, busy or in
the other role. Among those, a named substitute comes first. Otherwise it prefers, in this order:

1. the longest break from duty on the shorter side, where any of `--rest` or more is as good as another
2. whoever can take the most of the gap
3. the fewest hours of cover, over the last 90 days and all that's planned
4. the first name in order

Cover then stays with its substitute for as long as it's needed and they can do it, unless
someone else is named for it.

Sometimes the primary and the backup have to exchange roles, which is called a *swap*. The server takes
one change at a time, so whichever of them moved first would have both roles. To avoid that, a third
person holds the backup while the two change over. That person is the *stand-in*.

## The cap

With `--cap`, what someone can take of a gap ends where they'd pass the cap in any 168 hours in a row,
and the remainder is handed out in the same way. The hours that the cap still allows someone are their
*room*. The cap counts cover in both roles, served or planned, before or after the gap. Your own turns and
overrides entered by hand don't count. It takes away no existing cover, but lists under "Needs attention"
any that's still to come in 168 hours that are over it. The cap isn't remembered, so give it on every run.

Where new cover needs the room that someone's old cover takes, the old cover goes first, so a run can be
slow or stopped without taking them over the cap. That can't be done if people are busy for their own
cover or named for each other's, and each only has room once they give theirs up. They then exchange it all
at once, even if they're exactly at the cap, which is called a *trade*. Halfway through a trade, one of
them holds both their old cover and their new.

Busy rows and the cap bind stand-ins as well as substitutes. Where they leave nobody, the person on leave
stays on call until the first minute that somebody can cover, and that's listed with "nobody is free
within their limits".

## Naming a substitute

If you've agreed who will cover, put their name in the `substitute` column. An empty cell names nobody.

    person,first_day,last_day,status,substitute
    bob,2027-02-01,2027-02-05,approved,eve
    bob,2027-02-03 18:00,2027-02-03,approved,fay
    cat,2027-02-08,2027-02-12,approved,

- They're the first choice for all of the cover that the row calls for, in either role, whatever their
  rest or hours. So they may get several shifts in a row.
- Cover that has already gone to someone else passes to them, and passes on again if you change the
  name. Emptying the cell leaves it where it is, unless an earlier row names someone for that time.
  Then it passes to them.
- A name applies to your own turns, and not to cover that you hold for someone else.
- Where your approved rows overlap, the last one that names someone decides. Above, Fay covers on
  Wednesday evening, and Eve before and after.
- In an approved row that isn't over, the name has to be in either rotation, spelled as the server
  does. Otherwise the run is refused with exit 2, and writes nothing. In any other row, it's ignored.
- It's ordinary cover: it counts toward their hours and the cap, and is removed if you cancel. It has
  first call on their room under the cap, including any that the same run frees.

They aren't given it while they're on leave, busy, in the other role or at the cap. That time is covered
as if you had named nobody. If they're named for the backup, but nobody else can cover the primary, they
cover the primary.

After the tallies, a run lists each stretch in which another substitute covers a turn that someone is
named for. That doesn't change the exit code. If nobody covers it, it's under "Needs attention" instead.

    Named, but not covering
    Wed 2027-02-03 00:00 CET  Thu 2027-02-04 00:00 CET  eve is named for bob, but cat is covering primary

## The paging server

Every request has `Authorization: Bearer $PAGER_TOKEN`. Times are RFC 3339. `GET /schedule` returns:

    {"version": 7, "time_zone": "Europe/Berlin",
     "primary": {"start": "2027-01-04T08:00:00Z", "shift_minutes": 10080, "people": ["ann", "bob", "cat"]},
     "backup": {"start": "2027-01-04T08:00:00Z", "shift_minutes": 10080, "people": ["cat", "ann", "bob"]},
     "overrides": [{"id": "o1", "role": "primary", "person": "dan",
                    "start": "2027-01-05T08:00:00Z", "end": "2027-01-06T08:00:00Z", "note": "swap"}]}

Overrides are listed oldest first, past ones included, and where they overlap the newest wins. One that
ends as it starts is ignored, and left on the server. One that ends before it starts stops the run.

| Write | Body | Reply |
|-|-|-|
| `POST /overrides` adds the newest | `role`, `person`, `start`, `end`, `note` | `id`, `version` |
| `PUT /overrides/ID` changes one in its place | the same | `version` |
| `DELETE /overrides/ID` | | `version` |

Each write has `If-Match: "VERSION"`, and the server must refuse it with 412 if anything in the
schedule has changed since. The command knows its own overrides by their `note`.

## Known limits

**The leave file**

- A malformed row stops the run with exit 2, whatever its status. A `pending` row with no last day does
  that, and so does a `canceled` one whose days are the wrong way round.
- Some slips lose leave with no warning, and its cover is then removed. The file may be cut off at the end
  of a row, a year may be typed as 0027, or a stray `"` in each of two rows may join them into one.
- Leave from a pipe is only read once, so a run can't notice that it has changed. Don't let such runs
  overlap.

**The server**

- A `Retry-After` of 60 seconds stops the run with exit 3, because the command doesn't wait that long.
  It does wait out one of 25 seconds. So a limit on requests per minute can stop a long run.
- A very large schedule stops the run with exit 3. One of 6 MB is read, but one of 21 MB isn't.
- The clock is read before a write is first sent, so one that's slow or retried can arrive late, and
  change minutes that have passed by then.

**Runs that are interrupted**

- If a run stops halfway through a trade, run it again soon, which usually finishes the trade. **A trade
  that's stopped halfway can't always be put right later,** as when both its old and its new cover have
  been served, or several people's cover is tangled. The excess is then listed under "Needs attention",
  and stays. A run that's held up in a trade for that long exits with 3.
- A swap that's interrupted, as by a lost reply or someone else's edit, may leave its stand-in with the
  cover.

**Speed**

- A cap makes a large run slower. With 50 people, two shifts a day and 30 years of leave, a run of 4,000
  writes to a local server took about 5 seconds. With 11,000 busy rows and `--cap 6` as well, 8,000 writes
  took about 35. Under a cap, adding names to half of those 30 years took about two minutes, though three
  years with a trade every fortnight took under a second.
- A cap is slow if shifts last only a minute or two.
- Three people who are minutes from the cap, and have to change roles as they trade, can take a few
  seconds. A swap whose only stand-in is minutes from the cap can take thousands of writes.

## What's proved, and what's only tested

The proofs take the schedule and the leave as the program has read them, and rely on the server keeping
to the API above. They don't say that a run finishes.

### The check before every write

Before each write, src/rules.stet checks it, and stops the run if it would:

- give one person both roles at a moment when they didn't have both
- newly put someone on cover during their own leave, or while they're busy
- newly put someone on cover in any 168 hours in which the finished plan has them over the cap
- let the pager fall back to someone on leave, unless the finished plan has them there too, because
  nobody is free within their limits, or by an override entered by hand
- change, remove or hide an override entered by hand
- change who was on call before this minute

If a write only fails the check because time has passed since it was planned, the run plans again.

It's proved that no write is sent without passing this check, and that a dry run sends none. It's also
proved that a write that passes does none of those things at any moment, and that the check counts the
finished plan's cover exactly, in every 168 hours that touch the time being planned.

It's only tested that a write changes the schedule as the check supposes, that planned writes pass the
check and stay within the time being planned, and that the check is given the right finished plan.

**That a whole run ends within the cap isn't proved.** The check on each write counts on the rest of the
plan being carried out. It's tested that no write outside a trade takes anyone over the cap, and every run
checks the cover that it gave before it finishes.

### The plan

A run first makes a *plan* of who should be on call, and then sends the writes that carry it out.
**The proofs about who covers are about the plan. That the writes carry it out is only tested.** Under a
cap, a plan takes several rounds, and the proofs are about each round's choices. Trades, and how the rounds
are put together, are only tested, though their writes pass the same check.

- **Who is on call.** It's proved that the newest override that applies decides. Working out whose turn
  it is in a rotation is only tested.
- **Who is chosen.** It's proved that, outside a trade, new cover only replaces a rotation's turn whose
  person is on leave or has both roles, whether or not anyone is named. The substitute for that cover is in
  a rotation, and isn't on leave, busy or in the other role at any moment of it. Without a cap, a turn only
  stays with someone on leave if nobody is free.

  It's only tested who is preferred, when a busy person's cover passes on, and who takes what in a trade.
  It's also only tested that a plan under a cap keeps to it, and leaves no gap that somebody has room for.
- **Stand-ins.** It's proved that a stand-in isn't on leave, busy or in the other role. It's only tested
  that they're in a rotation, and that their time fits the cap.
- **Named substitutes.** It's proved that, without a cap, the person you name gets your turn if they're in
  a rotation and neither on leave nor busy. Where your rows overlap, the last name counts. They may have
  the other role instead, but only if it's their own, they already had it, or it's a primary that names
  them too or has nobody else.

  Reading and checking the names is only tested. So are how much the named person gets under a cap, and
  that two people who are named for each other's role swap.
- **Reruns.** It's proved that once a plan made without a cap is carried out, a later plan changes nobody's
  duty in the time that the first one planned, whatever its options. The rotations, the overrides entered
  by hand and the leave file have to be as they were.

  It's only tested that such a rerun finds no trade to make, and sends no writes. A rerun after a plan made
  with a cap is only tested too. So is the rule that emptying a `substitute` cell moves no cover, unless
  an earlier row names someone for the same time.

### Requests and tallies

- **Requests.** It's proved that each request to write has the method, id and version of the write that was
  checked. None has the id of an override that was read as entered by hand, which leaves out those that end
  as they start. That the server's ids are unique is checked as the program runs.

  Telling cover by its note, putting an id in a URL, and the JSON that's read and sent are only tested.
- **A leave file that changes.** It's proved that each time a write is sent, or sent again, the file has
  passed its check for changes since the request before. It's only tested that this check notices a change,
  and that no wait comes between it and the write.
- **Tallies.** It's proved that "Last 90 days" and "Planned" are each person's exact time on call as cover,
  however many overrides hold it, and that no moment is in both. It's also proved that the hours that
  substitutes are chosen by count no duty twice. It's only tested that those hours leave none out, and that
  the tallies and their total are printed correctly.

### Everything else

The rest is only tested. That includes reading the leave file and placing its days and times in the zone,
as well as the timeline, the lists of names that were passed over and of what needs attention, and the exit
codes. The tests have runs that are killed, lose replies or race each other. Others come hours or days
apart, while leave, names, rotations and overrides change.

## Working on the code

NOTES.md has the rules that must always hold, and the finer ones that this page leaves out. To check a
change, run `stet prove --thorough` and then `stet test --thorough --scripts`.

Start reading at src/sync.stet, which is one whole run. src/planner.stet says how a plan is made, and
src/ordering.stet turns the plan into writes. The tests in src/end_to_end/ run the command against a fake
server, and those in src/generated/ compare generated teams hour by hour with a model.
