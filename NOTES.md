# Notes

## Rules that must always hold
1. After each write, every minute has exactly one primary and a different backup, unless one person
   already had both roles in that minute.
2. No write newly puts me on cover while I'm busy, or on leave for even part of a day.
3. An override that I entered by hand is never changed, removed or hidden.
4. Running the command again changes nothing, and never counts my cover twice.
5. While the cover for my leave passes from one substitute to another, the pager never falls back to
   me, even if the command dies halfway.
6. The record of who was on call before this minute never changes. That's the minute in which a write
   is first sent, so one that's slow or retried can be backdated by the time that it took.
7. However slow it is, a finished run never gives me cover that takes me over the cap in any 168 hours.
8. Being named only ever gives me cover that somebody would have had to take anyway.
9. No write is sent, for the first time or again, unless the run has just found the leave file
   unchanged. A pipe is only read once.
10. If another substitute covers a turn that I named someone for, the run says so.

## Other rules
These are the ones that neither SPEC.md nor README.md gives. A role's *regular* is whoever would hold
it if there were no cover.

### The leave file
- Each row stands alone. A canceled row doesn't undo an approved one for the same days.
- An approved or busy row that isn't over has to be for someone in a rotation or in an override entered
  by hand, spelled as the server does. Otherwise the whole run is refused, whether the name is a typo or
  its person has left the team.
- A row that lies wholly in time that the clocks skip is accepted, whoever it names, and has no effect.
- Columns are found by their exact headings, in any order. One with any other heading, even
  `Substitute`, is ignored.

### The schedule
- Shifts have a fixed length, so a handoff's local time moves when the clocks change. A rotation
  repeats before its `start` as it does after.
- Two overrides with the same id stop the run, unless both of them end as they start.

### Overrides entered by hand
- One stays in effect during its person's leave. It's reported, and isn't covered.
- They count as duty when rest is measured, but not as hours covered, since people may have exchanged
  turns.
- Cover that someone edits on the server is from then on an override entered by hand.
- Cover is cut away from under one. If that override is deleted, the next run covers the time again.

### One person in both roles
- Someone who has both roles gives up the backup, unless that was entered by hand. The role that they
  give up gets a substitute, as leave does, and it's reported if that can't be done.
- Cover that should go is kept if removing it would give one person both roles, and either nobody else
  is free or both of those roles were entered by hand. It stays even if its substitute takes leave, and
  is listed under "Needs attention".

### Choosing a substitute
- Rest always comes before hours covered, so the people whose turns adjoin mine may never cover for me.
  But it's only a preference, and someone with none is chosen if nobody has more.
- Planning stops at a primary handoff, and a backup shift that's only partly in view is handed out
  that far.
- The primary gets a new substitute before the backup does, but doesn't take one who is already
  covering the backup. So if only one person is free, they even relieve a busy primary before they cover
  the backup's leave. The backup stays on call, and is listed.
- If nobody is free, the person on leave stays on call, and that's reported. The rest of the leave is
  still covered. If a substitute takes leave and nobody can replace them, the pager goes back to
  whoever's turn it is.
- Cover that its holder is busy for counts toward their rest and hours once it's clear that nobody can
  take it.
- A substitute who is no longer in either rotation loses their future cover.

### Named substitutes
- A row may name its own person as the substitute. They're on leave, so someone else is chosen.
- If the person I name is already covering the other role, they don't move to mine, unless that cover
  is passing to its own named substitute. Someone else covers for me, for just that time.
- Someone who is named for the backup gets the primary instead, if they're named for that too or are the
  only person free, unless they already cover the backup. That only applies at the same moment, so under
  a cap, named cover of the backup can use up room that the primary needed on another day.

### The cap
- Time in which one person covers both roles counts once toward the cap.
- Someone whom the cap leaves less than a minute isn't chosen.
- Cover that may have to stay counts toward its holder's cap until it has passed on. It may have to stay
  if its holder is busy, if it may be part of a swap, or if the regular would otherwise have both roles,
  even though its holder is now on leave. Cover that's passing to a named substitute counts in the same
  way. Other new cover may go to someone else meanwhile, but not cover that the holder is named for.
  Cover that's simply no longer needed doesn't count.
- A person's room goes first to the primary cover that they're named for, then to the backup cover, each
  in order of time, and only then to other new cover. None of the cover that they already hold is taken
  away to make room.

### Swaps
- The stand-in holds the backup for a few writes. If there's no stand-in, the two stay as they are. Any
  cover that should go is then listed under "Needs attention", and two substitutes who are each named
  for the other's role are listed under "Named, but not covering".
- Under a cap, the stand-in is whoever can take the most of the swap, and a long swap is made in parts.
  If the only stand-in is minutes from the cap, it's still made, a few minutes at a time, and leaves one
  override for each stretch.
- If the cap keeps one of the two from changing roles and nobody else is free, they stay as they are.

### Trades
- People only trade a stretch of cover that couldn't all be passed on without that. Each part goes to
  the named person, or else to whoever can take the most of it, whatever their rest or hours.
- The room that someone only gets by trading goes to that trade, even if they're named for other cover.
- If someone is over the cap, and would be within it once the cover that they're busy for or that names
  someone else had passed on, that has first call on the others' room. It may be half of a trade.
- A run that's held up in a trade until the cap can't be kept passes the excess on, if it gave that and
  somebody has room. Otherwise it doesn't count as finished (rule 7), so it lists the excess and exits
  with 3. The pager doesn't go back to the person on leave (rule 5).

### Writing and reporting
- After a write that isn't confirmed, the schedule is read and planned again. A run gives up after
  five plans in a row that are no shorter than its shortest, even if some writes got through, or at
  once if the server refuses a write outright.
- A write whose reply was lost isn't in the printed list of changes, though the timeline shows it.
- A run reports on all of the time that it planned, even past `--days` where it removed the last cover.
