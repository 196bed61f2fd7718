# Reviews

## 2027-01-08, at cdac85d

Two bugs, both under `--cap`. Neither is fixed yet.

**Tried,** with the built command and a local server:

- 29,700 generated teams of three to six, each through five changes of leave, names, busy rows, caps
  and overrides entered by hand, with some runs stopped partway. A separate checker looked at each
  write, the cap, gaps, names, the dry run and a rerun, and found nothing.
- The ticket's cases, some 30 odd or damaged leave files, links, pipes, odd ids, clock changes and the
  years 0 and 9999.
- Three runs at once, lost replies, slow writes, and up to 100,000 past overrides.

Unless they say otherwise, the cases below use Europe/Berlin, with weekly shifts from 2027-01-25 09:00.
The primary is ann, bob, cat, dan, eve, fay, and the backup is fay, ann, bob, cat, dan, eve. Each starts
with no overrides, on 2027-01-08, and has the header `person,first_day,last_day,status,substitute`.

### Bug 1: two people near the cap trade cover a minute at a time, and the run can fail to finish

**Input.** Run this with `--cap 24`. Then exchange `eve` and `fay`, and run it again the same way.

    bob,2027-02-02 00:00,2027-02-02 23:59,approved,eve
    bob,2027-02-04 00:00,2027-02-04 23:59,approved,fay

**Right answer.** A few writes, in a moment. Each has 23h59 before and after, so both fit the cap.
Without `--cap`, the same change takes 4 writes and under 0.1 s, and leaves 2 overrides.

**What it did.** It took 74 s and 2,880 writes, and left 2,878 overrides of one minute each. After
that, a run with nothing to change took 15 s. A run to exchange the names back had written nothing
when I stopped it after 470 s.

- **It can leave today's leave uncovered.** With `dan,2027-01-08,2027-01-08,approved,` also added for
  the second run (dan is primary that day), it ran for 349 s, wrote nothing, and exited 3 with "the
  changes aren't getting through". The server was healthy. That row alone needs one write.
- **It doesn't need names.** With both cells empty, cat and dan get the two days. Mark each busy on
  their day, and eve and fay busy from February 1 to 5. That took 25 s and 1,442 writes.
- With `23:00` for `23:59`, it's quick, but still leaves 46 overrides of an hour each.

### Bug 2: a run that crosses a minute can finish with someone over the cap, and a rerun leaves them so

**Input.** The same people, in UTC, with shifts from 2027-01-04 09:00, so ann is primary. Eve is
covering for her from 03:45 to 20:00 today, and that leave has been canceled. The file has just this:

    ann,2027-01-09,2027-01-10,approved,eve

Run with `--cap 24` at 04:45:55, against a server that takes 3 s to answer each write.

**Right answer.** Eve ends with at most 24 hours. Rule 7 in NOTES.md says "A finished run never gives
me cover that takes me over the cap". README.md says that a stopped run can leave someone over it only
"until it's run again".

**What it did.** It gave eve Saturday from 00:00 to 23:00, and kept her Friday from 03:45 to 04:46,
which makes 24h01. It exited 1 with "eve is covering primary over the cap", though others had room.
A rerun said "No changes needed", and exited 1 again.

A fast server gives the same result if the run is stopped after its first write (I refused the second
with 403) and is run again in the next minute. I only waited that long, but the excess is the time that
she goes on serving between the two runs.

### For the owner to decide

I saw each of these, and don't count them as bugs. README.md or NOTES.md names the first five.

1. **A name can be passed over with exit 0 and no warning,** so the wrong person expects the pager.
   Should it be listed? It happens when:
   - the named person is busy
   - an earlier run happened to choose them for the other role. After `ann,2027-02-02,2027-02-03,approved,`
     has gone to cat, adding `bob,2027-02-02,2027-02-03,approved,cat` gives bob's cover to dan. With both
     rows in one run, cat gets it.
   - two people who are exactly at the cap exchange days, or two exchange roles with nobody to stand in.
     The run prints "No changes needed".
   - the heading is spelled `Substitute`
2. **The primary can stay with someone on leave while the backup is covered.** It's listed, with exit 1.
   With `--cap 24`, ann away on February 2, bob on February 4, and cat, dan and fay busy on the 4th, both
   are covered. If ann names eve, bob isn't. With no cap, it happens if the only free person already
   covers the backup.
3. **One row that names someone who has left the team stops the whole run,** as the ticket asks. Until
   the file is mended, they keep their cover, and nobody's new leave is covered.
4. **A file that's cut off at the end of a row cancels the rest.** With only the header, all future
   cover is removed, with exit 0. A file that's empty, or has a row with too few cells, is refused.
5. **A slow write is backdated.** One that arrived at 04:48:01 put ann on call from 04:47.
6. **Emptying a cell can move cover.** In README.md's example, emptying `fay` passes her evening to eve,
   whom the earlier row names. The ticket says both that emptying leaves cover where it is, and that
   the last row that names someone decides.
7. **The server's past overrides can stop every run,** with exit 3. One from 2020 that ends as it starts
   does that. So does a schedule of 21 MB (100,000 overrides), though one of 6 MB is read.
