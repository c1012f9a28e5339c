# Notes

## Rules that must always hold
1. Every shelf-pin hole is on the 32 mm grid from the system line, in whole tenths of a millimetre.
2. No hinge cup or plate screw is closer to a shelf-pin hole than the clearance. A job that breaks
   this, after any fitting, is refused, and the refusal names both holes, whatever else is wrong
   with the cabinet's pattern.
3. The machine is never told to spoil a part, by a hole that runs off its edge, through it or into
   another hole.
4. A door's cups line up with the plates on its side, and no door is taller than its cabinet.
5. Every hole in a side lies clear between the panels, without touching either. The bottom panel
   covers a side from 0 to the cabinet's thickness, and the top panel from the height less that
   thickness to the height.
6. Every asked level is bored, every level has all four holes, and a range loses only levels that a
   hinge or a panel is in the way of.
7. A job that's accepted without `fit` has the same patterns with it.
8. A cabinet's own thickness changes nothing in any other cabinet. If it equals the job's, the
   cabinet has the same patterns as one that gives none.
9. A saved revision prints, shows and compares as it was saved, whatever crashes, and even if the
   planner would now refuse it or give it other holes. None is ever half saved.
10. A job's revisions are numbered 1, 2, 3 and so on, with no gap and no number used twice.
11. The differences between two revisions leave out no hole that changed.
12. A journal that's damaged, or may have lost a reported revision, is refused by every command, and
    nothing is printed from it, added to it or repaired.
13. Following a refusal's advice, other than restoring a backup, keeps every revision that's still
    whole.

## Other rules
### Job files
- A length is 0 to 10,000 mm. One with a second decimal place is refused, and never rounded. A
  cabinet's `thickness` can't be `null`.
- A job file with an unknown field, or with two cabinets of one name, is refused.

### Placing holes
- The clearance is met by a gap of exactly that size. From a cup to a pin hole, only the difference
  in height counts, with the door hung. The hinge's arm runs back from the cup across the row, so a
  shelf at that height would foul it.
- A plate screw may not go into a pin hole. To have shelves on both sides of a middle hinge, a
  cabinet has several shelf ranges, or the job has `fit`.
- Hinges are spread evenly between the hinge offsets, and a single one goes in the middle. A hinge
  that's equally near two midpoints of the grid goes to the lower.
- A door's bottom edge hangs above the cabinet's by the thickness less the overlay. So those two set
  how high its cups are on it, but not how far they are from its hinged edge.
- An entry of `shelves_at` that's halfway between two grid lines asks for the lower. An asked level
  needn't be in a shelf range, and counts as a level of each range that it's in. Its holes are
  checked like any other pin holes, so one that's past an end of the side breaks its edge.

### Fitting
- The inner hinges make way first, from the bottom up. One whose cup or screws are too close to an
  asked level moves by 32, 64 or 96, on every door, with its plates. It takes the shortest move,
  downward in a tie, that clears all asked levels and leaves it more than 35 from the hinges below
  and above, as those then stand, and on the same side of each. With no such move, it stays. The
  lowest and highest hinges never move.
- A level that wasn't asked for is then left out, whole, if any of its holes would be too close to a
  cup or a screw, or would reach a panel.
- `explain` takes the cabinets in the order of printing. Each has a line for every entry of
  `shelves_at` that's off the grid, in the order typed, even a repeated one and even without `fit`.
  Then it has one for each hinge that moved, and one of the levels left out, rising, each once.

### The order of faults
A refusal lists every cabinet at fault, each with the first of these that it has. The first three
are judged before any fitting, and leave the cabinet with no pattern. The rest are judged on the
holes that remain after it.
1. A shelf range runs past the top, or has no grid line in it.
2. The two pin rows would touch or cross.
3. Two cups would touch or cross.
4. Cups or screws are too close to a pin hole. Each is named, with the nearest pin hole.
5. A hole reaches an edge of its part.
6. A hole reaches a panel. The first such hole in the order of printing is named, with the bottom
   panel if it reaches both.
7. The cabinet has a door, and its overlay is more than its thickness. The refusal gives both.
8. A shelf range has lost every level. The first one typed is named.
9. The cabinet has a hole, and its thickness isn't more than `hole_depth`. Any amount more will do.
10. The cabinet has a door, and the cup inset is more than 40.

### Revisions
- Saving a job that's the same as its latest revision adds no revision, so a save is safe to repeat.
  The order of the cabinets in the file doesn't count as a change. A newer planner's holes do, and
  a job that today's rules refuse can't be saved again, even if it's the latest revision.
- `shelves_at` and a cabinet's `thickness` are saved as typed. So a new order or a repeat in
  `shelves_at` is a change, and so is adding or removing a thickness that equals the job's.
- `diff` and `show` put `fit` last among the settings, and `shelves_at` and then `thickness` last in
  a cabinet. `show` leaves out each of these if it has its default, and `diff` calls a thickness
  that wasn't given `unset`.
- Only `print` warns of a revision that would now be refused, and it does so before the patterns. It
  doesn't warn if today's rules would only give the job other holes.
- A save that fails with "Try again" may have added its revision. Repeating it gives the number.
- Commands on one job wait for a save that's under way, and a save waits for any that are reading.
- One account keeps the jobs. The log's files can be read only by the account that made them.

### Damaged journals
- Each of README.md's remedies is advised only where it works, and other damage gets no advice:
  - A journal that has only lost its end gets the advice for that, and no other.
  - Removing a damaged last-saved is advised only if the log is sound and has a revision.
  - Making an empty revisions.0 or revisions.1 is advised only if last-saved has a number, and the
    other file has every revision up to it.
- The first save after a journal has lost its end may write the log anew, in a folder `rebuilding`
  inside the job's. One that a killed save leaves behind is never read, and can be removed.
