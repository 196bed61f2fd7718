# Notes

## Open questions
- **Which paging server?** SPEC.md names none, so README.md defines a small API. Two things in it
  matter. The newest override wins where several overlap, which lets a replacement go in before the
  old cover comes out. And a write is refused if the schedule has changed since it was read, without
  which no client could keep rule 1 while people edit by hand.
- **What if an override entered by hand puts someone on call during their leave?** "Preserved" is
  taken to mean that it stays in effect. It's reported, and isn't covered.
- **What if one person is already both primary and backup?** No write can have mended every such
  minute before the first is sent, so rule 1 is about the minutes that were sound. The others get a
  substitute, as leave does, and are reported if that can't be done.
- **What if nobody is free?** The person on leave stays on call, and that's reported. The rest of
  the leave is still covered. If a substitute takes leave and nobody can replace them, the pager
  goes back to whoever's turn it is, since there's no other substitute for it to pass to (rule 5).
- **What if two overrides entered by hand would give one person both roles, but cover hides
  one of them?** Removing that cover would break rule 1, and replacing it would hide the override
  afresh. So it stays, even if its substitute takes leave, and is reported either way.
- **May a write arrive in a later minute than it was sent in?** Changes start at the current minute,
  so a write that's slow or retried can be backdated by the time that it took, despite rule 6. Only
  the server could refuse that. Starting a few minutes ahead would make it rare, but would leave
  someone on leave with the pager for those minutes.
- **Should rest always come before hours covered?** It does, so the people whose turns adjoin mine
  may never cover for me, however much the others have. A cap on the difference in hours would share
  it out, at the cost of back-to-back shifts. So does `--rest 0`.
- **Should a backup shift that's only partly in view be handed out?** It is, since planning stops at
  a primary handoff. With a daily primary and a weekly backup, daily runs split the backup's week
  among several people. Planning each role to its own handoff would keep it whole.
- **Should leave for someone who has left the team stop the whole run?** It does, as a typo would,
  so they keep any cover that they had until that row is taken out of the file. The run could warn
  and go on, but a real typo would then cost someone their cover.

## Rules that must always hold
1. After each write, every minute has exactly one primary and a different backup.
2. I'm never chosen to cover during my own leave.
3. An override that I entered by hand is never changed, removed or hidden.
4. Running the command again changes nothing, and never counts my cover twice.
5. While the cover for my leave passes from one substitute to another, the pager never falls back to
   me, even if the command dies halfway.
6. The record of who was on call before this minute never changes.

## Other rules
- Each row of leave stands alone. A canceled row doesn't undo an approved one for the same days.
- Approved leave that isn't over has to name someone in a rotation or in an override entered by hand,
  spelled as the server does. Otherwise the run is refused, since the name may be a typo.
- Cover that someone edits on the server is from then on an override entered by hand.
- Overrides entered by hand count as duty when rest is measured, but not as hours covered, since they
  may be swaps.
- Cover is cut away from under an override entered by hand. If that's deleted, the next run covers
  the time again.
- Rest is a preference. Someone with none is chosen if nobody has more.
- The primary gets a new substitute before the backup does, but doesn't take one who is already
  covering the backup.
- Someone who has both roles gives up the backup, unless that was entered by hand.
- A substitute who is no longer in either rotation loses their future cover.
- Cover that should go is kept if removing it would give one person both roles and nobody else is free.
  It's listed under "Needs attention".
- When two people have to swap roles, a third stands in as backup for a few writes. If there's none,
  the two stay as they are, and any cover that should go is listed too.
- Shifts have a fixed length, so a handoff's local time moves when the clocks change. A rotation
  repeats before its `start` as it does after.
- A run reports on all of the time that it planned, even past `--days` where it removed the last cover.
- After a write that isn't confirmed, the schedule is read and planned again. A run gives up after
  five plans in a row that are no shorter than its shortest, even if some writes got through, or at
  once if the server refuses a write outright.
- A write whose reply was lost isn't in the printed list of changes, though the timeline shows it.
