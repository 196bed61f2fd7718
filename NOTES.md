# Notes

## Open questions
- **If two people swap roles, and the only stand-in is minutes from the cap, should the swap be made?**
  It is, a few minutes at a time, since the cap binds a stand-in too. That leaves one override for each
  stretch, but can take thousands of writes. The alternatives are to leave the two as they are, or to
  let the stand-in pass the cap for a moment.
- **What should a run do if it's held up in a trade for so long that the cap can't be kept?** It passes
  the excess on, if it gave that and somebody has room. Otherwise it doesn't count as finished (rule 7):
  it lists the excess and exits with 3. The pager doesn't go back to the person on leave (rule 5).

## Rules that must always hold
1. After each write, every minute has exactly one primary and a different backup.
2. I'm never chosen to cover during my own leave.
3. An override that I entered by hand is never changed, removed or hidden.
4. Running the command again changes nothing, and never counts my cover twice.
5. While the cover for my leave passes from one substitute to another, the pager never falls back to
   me, even if the command dies halfway.
6. The record of who was on call before this minute never changes.
7. However slow it is, a finished run never gives me cover that takes me over the cap in any 168 hours.
8. No write newly puts me on cover while I'm busy, or on leave for even part of a day.
9. Being named only ever gives me cover that somebody would have had to take anyway.
10. With no substitute named, every answer is as it would be without that column.
11. No write is sent, for the first time or again, unless the run has just found the leave file
    unchanged. A pipe is only read once.
12. If another substitute covers a turn that I named someone for, the run says so.

## Other rules
- The paging server is one that keeps to the API in README.md.
- An override entered by hand stays in effect during its person's leave. It's reported, and isn't covered.
- Rule 1 is about the minutes that were sound. One in which someone already has both roles gets a
  substitute, as leave does, and is reported if that can't be done.
- If nobody is free, the person on leave stays on call, and that's reported. The rest of the leave is
  still covered. If a substitute takes leave and nobody can replace them, the pager goes back to
  whoever's turn it is.
- Cover that hides one of two overrides entered by hand, which would give one person both roles, stays
  even if its substitute takes leave. It's reported either way.
- Changes start at the current minute, so a write that's slow or retried can be backdated by the time
  that it took, despite rule 6.
- Rest always comes before hours covered, so the people whose turns adjoin mine may never cover for me.
- Planning stops at a primary handoff, and a backup shift that's only partly in view is handed out
  that far.
- Leave for someone who has left the team stops the whole run, as a typo would.
- Each row of leave stands alone. A canceled row doesn't undo an approved one for the same days.
- An approved or busy row that isn't over has to name someone in a rotation or in an override entered
  by hand, spelled as the server does. Otherwise the run is refused, since the name may be a typo.
- Cover that someone edits on the server is from then on an override entered by hand.
- Overrides entered by hand count as duty when rest is measured, but not as hours covered, since they
  may be swaps.
- Cover is cut away from under an override entered by hand. If that's deleted, the next run covers
  the time again.
- Rest is a preference. Someone with none is chosen if nobody has more.
- The primary gets a new substitute before the backup does, but doesn't take one who is already
  covering the backup.
- If only one person is free, they relieve a busy primary before they cover the backup's leave. The
  backup stays on call, and is listed.
- Someone who has both roles gives up the backup, unless that was entered by hand.
- A substitute who is no longer in either rotation loses their future cover.
- Cover that should go is kept if removing it would give one person both roles and nobody else is free.
  It's listed under "Needs attention".
- When two people have to swap roles, a third stands in as backup for a few writes. If there's none,
  the two stay as they are, and any cover that should go is listed too.
- A row that lies wholly in time that the clocks skip is accepted, whoever it names, and has no effect.
- Cover that its holder is busy for counts toward their rest and hours once it's clear that nobody can
  take it.
- Cover that may have to stay, because its holder is busy or may be part of a swap, counts toward their
  cap until it has passed on. So does cover that's passing to a named substitute. Other new cover may go
  to someone else meanwhile, but not cover that they're named for. Cover that's simply no longer needed
  doesn't count.
- People only trade a stretch of cover that couldn't all be passed on without that. Each part goes to
  the named person, or else to whoever can take the most of it, whatever their rest or hours.
- The room that someone only gets by trading goes to that trade, even if they're named for other cover.
- If someone is over the cap, and would be within it once the cover that they're busy for or that names
  someone else had passed on, that has first call on the others' room. It may be half of a trade.
- If the person I name is already covering the other role, they don't move to mine, unless that cover
  is passing to its own named substitute. Someone else covers for me, for just that time.
- If the backup's named substitute is the only person free, they cover the primary, unless they're
  already covering the backup. That only applies at the same moment, so under a cap, named cover of the
  backup can use up room that the primary needed on another day.
- Someone who is named for both roles at once gets the primary, unless they already cover the backup.
- Two substitutes who are each named for the other's role swap by way of a stand-in. If there's none,
  they stay as they are, and are listed under "Named, but not covering".
- Under a cap, a person's room goes first to the primary cover that they're named for, then to the
  backup cover, each in order of time, and only then to other new cover. None of the cover that they
  already hold is taken away to make room.
- A row may name its own person as the substitute. They're on leave, so someone else is chosen.
- A column with any other heading, even `Substitute`, is ignored.
- Time in which one person covers both roles counts once toward the cap.
- Someone whom the cap leaves less than a minute isn't chosen.
- Under a cap, a swap's stand-in is whoever can take the most of it, and a long swap is made in parts.
  If the cap keeps one of the two from changing roles and nobody else is free, they stay as they are.
- Shifts have a fixed length, so a handoff's local time moves when the clocks change. A rotation
  repeats before its `start` as it does after.
- A run reports on all of the time that it planned, even past `--days` where it removed the last cover.
- After a write that isn't confirmed, the schedule is read and planned again. A run gives up after
  five plans in a row that are no shorter than its shortest, even if some writes got through, or at
  once if the server refuses a write outright.
- An override that ends as it starts still stops the run if it has the id of one that doesn't.
- A write whose reply was lost isn't in the printed list of changes, though the timeline shows it.
