# Notes

## Open questions
- **Which paging server?** SPEC.md names none, so README.md defines a small API. Two things in it
  matter. The newest override wins where several overlap, which lets a replacement go in before the
  old cover comes out. And a write is refused if the schedule has changed since it was read, without
  which no client could keep rule 1 while people edit by hand.
- **What if an override entered by hand puts someone on call during their leave?** "Preserved" is
  taken to mean that it stays in effect. It's reported, and isn't covered.
- **What if one person is already both primary and backup?** No write can have mended every such
  minute before the first is sent, so rule 1 is about the minutes that were sound. The others get a
  substitute, as leave does, and are reported if that can't be done.
- **What if nobody is free?** The person on leave stays on call, and that's reported. The rest of
  the leave is still covered.

## Rules that must always hold
1. After each write, every minute has exactly one primary and a different backup.
2. I'm never chosen to cover during my own leave.
3. An override that I entered by hand is never changed, removed or hidden.
4. Running the command again changes nothing, and never counts my cover twice.
5. While my cover is being cut or replaced, the pager never falls back to me, even if the command
   dies halfway.
6. The record of who was on call in the past never changes.
