# Reviews

## 2027-01-08, at cdac85d

Two bugs, both under `--cap`. Both have since been fixed.

**Tried,** with the built command and a local server:

- 29,700 generated teams of three to six, each through five changes of leave, names, busy rows, caps
  and overrides entered by hand, with some runs stopped partway. A separate checker looked at each
  write, the cap, gaps, names, the dry run and a rerun, and found nothing.
- The ticket's cases, some 30 odd or damaged leave files, links, pipes, odd ids, clock changes and the
  years 0 and 9999.
- Three runs at once, lost replies, slow writes, and up to 100,000 past overrides.

Unless they say otherwise, the cases below use Europe/Berlin, with weekly shifts from 2027-01-25 09:00.
The primary is ann, bob, cat, dan, eve, fay, and the backup is fay, ann, bob, cat, dan, eve. Each starts
with no overrides, on 2027-01-08, and has the header `person,first_day,last_day,status,substitute`.

### Bug 1: two people near the cap trade cover a minute at a time, and the run can fail to finish

**Input.** Run this with `--cap 24`. Then exchange `eve` and `fay`, and run it again the same way.

    bob,2027-02-02 00:00,2027-02-02 23:59,approved,eve
    bob,2027-02-04 00:00,2027-02-04 23:59,approved,fay

**Right answer.** A few writes, in a moment. Each has 23h59 before and after, so both fit the cap.
Without `--cap`, the same change takes 4 writes and under 0.1 s, and leaves 2 overrides.

**What it did.** It took 74 s and 2,880 writes, and left 2,878 overrides of one minute each. After
that, a run with nothing to change took 15 s. A run to exchange the names back had written nothing
when I stopped it after 470 s.

- **It can leave today's leave uncovered.** With `dan,2027-01-08,2027-01-08,approved,` also added for
  the second run (dan is primary that day), it ran for 349 s, wrote nothing, and exited 3 with "the
  changes aren't getting through". The server was healthy. That row alone needs one write.
- **It doesn't need names.** With both cells empty, cat and dan get the two days. Mark each busy on
  their day, and eve and fay busy from February 1 to 5. That took 25 s and 1,442 writes.
- With `23:00` for `23:59`, it's quick, but still leaves 46 overrides of an hour each.

### Bug 2: a run that crosses a minute can finish with someone over the cap, and a rerun leaves them so

**Input.** The same people, in UTC, with shifts from 2027-01-04 09:00, so ann is primary. Eve is
covering for her from 03:45 to 20:00 today, and that leave has been canceled. The file has just this:

    ann,2027-01-09,2027-01-10,approved,eve

Run with `--cap 24` at 04:45:55, against a server that takes 3 s to answer each write.

**Right answer.** Eve ends with at most 24 hours. Rule 7 in NOTES.md says "A finished run never gives
me cover that takes me over the cap". README.md says that a stopped run can leave someone over it only
"until it's run again".

**What it did.** It gave eve Saturday from 00:00 to 23:00, and kept her Friday from 03:45 to 04:46,
which makes 24h01. It exited 1 with "eve is covering primary over the cap", though others had room.
A rerun said "No changes needed", and exited 1 again.

A fast server gives the same result if the run is stopped after its first write (I refused the second
with 403) and is run again in the next minute. I only waited that long, but the excess is the time that
she goes on serving between the two runs.

### For the owner to decide

I saw each of these, and don't count them as bugs. README.md or NOTES.md names the first five.

1. **A name can be passed over with exit 0 and no warning,** so the wrong person expects the pager.
   Should it be listed? It happens when:
   - the named person is busy
   - an earlier run happened to choose them for the other role. After `ann,2027-02-02,2027-02-03,approved,`
     has gone to cat, adding `bob,2027-02-02,2027-02-03,approved,cat` gives bob's cover to dan. With both
     rows in one run, cat gets it.
   - two people who are exactly at the cap exchange days, or two exchange roles with nobody to stand in.
     The run prints "No changes needed".
   - the heading is spelled `Substitute`
2. **The primary can stay with someone on leave while the backup is covered.** It's listed, with exit 1.
   With `--cap 24`, ann away on February 2, bob on February 4, and cat, dan and fay busy on the 4th, both
   are covered. If ann names eve, bob isn't. With no cap, it happens if the only free person already
   covers the backup.
3. **One row that names someone who has left the team stops the whole run,** as the ticket asks. Until
   the file is mended, they keep their cover, and nobody's new leave is covered.
4. **A file that's cut off at the end of a row cancels the rest.** With only the header, all future
   cover is removed, with exit 0. A file that's empty, or has a row with too few cells, is refused.
5. **A slow write is backdated.** One that arrived at 04:48:01 put ann on call from 04:47.
6. **Emptying a cell can move cover.** In README.md's example, emptying `fay` passes her evening to eve,
   whom the earlier row names. The ticket says both that emptying leaves cover where it is, and that
   the last row that names someone decides.
7. **The server's past overrides can stop every run,** with exit 3. One from 2020 that ends as it starts
   does that. So does a schedule of 21 MB (100,000 overrides), though one of 6 MB is read.

## 2027-01-08, second review, at a11efe0

Three more bugs, numbered on from those above. Bugs 3 and 5 have since been fixed, and the owner has
accepted bug 4 as a limit.

**Tried,** with the built command and a local server:

- 7,900 generated teams of two to seven, each through up to seven runs. Between runs, rotations were
  edited, time passed and cover was edited by hand. Some handoffs and overrides fell on odd seconds. For
  half of the teams, each run was stopped partway, run again and compared with its dry run. That showed
  bug 4, and no other broken rule.
- Rate limits, redirects, error statuses, a stale read, a server that hangs, and a URL with a path.
- Leave with no end, planned ten years ahead. With shifts of 8 hours or more, no run took over 8 s. With
  hourly shifts, one year took up to 6 s, and I stopped ten years after 25 s.
- The days on which clocks change, in 598 zones, against Python. Thirteen differed, in Canada, Cuba and
  Morocco. I put that down to the program's newer zone data (2026f against 2025b), but couldn't check it.

The cases use the same team, date and header as above.

### Bug 3: under a cap, a named substitute's room goes to other new cover, which can leave leave uncovered

**Input.** Run `cat,2027-02-09,2027-02-09,approved,ann` with `--cap 24`. Then run this the same way:

    cat,2027-02-09,2027-02-09,approved,fay
    cat,2027-02-13,2027-02-13,approved,ann
    dan,2027-02-18,2027-02-18,approved,

**Right answer.** Fay covers the 9th, ann the 13th and bob the 18th. NOTES.md says that a person's room
goes first to the cover that they're named for, "and only then to other new cover". It also says that the
9th counts toward ann's cap until it has passed on, but it passes on in this run. The program gives the
right answer if it starts with no overrides, or if the first row is changed in a run of its own.

**What it did.** It gave the 13th to dan, and the 18th to ann, who wasn't named for it. It exited 0 with
no warning, and a rerun said "No changes needed".

With dan, eve and fay also busy on the 13th, **cat stays primary for all of that day of leave,** with
exit 1 and "nobody is free within their limits". A rerun doesn't mend it. Starting with no overrides,
the same file is fully covered.

### Bug 4: if a swap is interrupted, the stand-in keeps the cover, whatever their rest

**Input.** Run this, with no options. Dan gets the primary, and eve the backup.

    bob,2027-02-02,2027-02-07,approved,
    ann,2027-02-02,2027-02-07,approved,

Then bob and eve trade places in the primary rotation, which becomes ann, eve, cat, dan, bob, fay. Run it
again, against a server that makes the first write but answers it with 504. It's the same if someone
enters an unrelated override, for March 20, just after that write.

**Right answer.** Eve has her own turn, and dan covers the backup, as happens when nothing interrupts.
NOTES.md says that the third person in a swap stands in "for a few writes". README.md puts rest first,
and cat would have only 9 of the 12 hours before her own week as primary, while dan has all 12.

**What it did.** Cat, the stand-in, kept all 144 hours of the backup. The run finished with exit 0, and
listed nothing under "Needs attention". A rerun wrote nothing.

### Bug 5: a refused write is sent again after the leave file changes, and removes cover that's needed

**Input.** Run `bob,2027-02-01,2027-02-05,approved,eve`. Change it to `canceled`, and run it against a
server that answers the first DELETE with 429 (or 503) and `Retry-After: 10`. Two seconds later, change it
back to `approved` and start a second run, which shows eve covering and exits 0.

**Right answer.** The first run stops, and eve keeps the cover. README.md says "If the file changes
during a run, the run stops before its next write, so that it doesn't undo a newer run's work."

**What it did.** Eight seconds after the file changed, the first run sent the DELETE again, and so left
bob primary for 111 hours of approved leave. It did then exit 3 with "the leave may have changed, so run
this again", and another run mends it. But whoever ran the newer one was told that all was covered.

### For the owner to decide

I saw each of these, and don't count them as bugs.

1. **A name doesn't apply to cover that you hold for someone else.** Cat is covering for bob from February
   1 to 5, and adds `cat,2027-02-03,2027-02-03,approved,fay`. That day goes to dan, with exit 0, though fay
   is free. Is that "cover that the row calls for"? Neither README.md nor NOTES.md says.
2. **Nor does it apply to a turn that you took by hand.** You stay on call during your leave. NOTES.md says
   so, and it's listed, with exit 1.
3. **A row that has no effect can still stop every run,** with exit 2. A `pending` row with no last day
   does that, and so does a `canceled` one whose days are the wrong way round.
4. **Two slips in the file lose leave with exit 0.** If two rows each have a ditto mark (`"`) in an extra
   column, such as `reason`, CSV makes the second row part of the first one's cell. And a row with the
   year 0027 for 2027 is taken as over. Either way, any cover for that row is removed.
5. **A limit on requests per minute stops a long run.** It waits out a `Retry-After` of 25 s, but not one of
   60. At 20 requests a minute, it made 19 writes and exited 3 after a second.
