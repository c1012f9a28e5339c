# Notes

## Open questions about the spec
None.

## Rules that must always hold
1. Every shelf-pin hole is on the 32 mm grid from the system line, in whole tenths of a millimetre.
2. No hinge cup or plate screw is closer to a shelf-pin hole than the clearance. A job that breaks
   this, after any fitting, is refused, and the refusal names both holes, even if the cabinet also
   has a hole at an edge or under a panel, too large an overlay, a range with no level left, too
   thin a board or too large a cup inset.
3. The machine is never told to spoil a part, by a hole that runs off its edge, through it or into
   another hole.
4. A door's cups line up with the plates on its side.
5. A revision that was saved reads back the same, whatever crashes, and none is ever half saved.
6. A job's revisions are numbered 1, 2, 3 and so on, with no gap and no number used twice.
7. The differences between two revisions leave out no hole that changed.
8. In a job that's accepted, every hole in a side lies clear between the top and bottom panels, and
   no door is taller than its cabinet.
9. A revision that's already saved prints, shows and compares as before, even if it would now be
   refused.
10. A journal that may have lost a reported revision is refused.
11. In an accepted job, every asked level is bored, every level has all four holes, and a range
    loses only levels that a hinge or a panel is in the way of.
12. A job that's accepted without `fit` has the same patterns with it.
13. A cabinet's own thickness changes nothing in any other cabinet.
14. A cabinet whose own thickness equals the job's has the same patterns as one that gives none.
15. Following a refusal's advice, other than restoring a backup, keeps every revision that's still
    whole.

## Other rules
- The clearance is between the holes' edges, and a gap of exactly the clearance is accepted.
- From a cup to a pin hole, only the difference in height counts, with the door hung. The hinge's
  arm runs back from the cup across the row, so a shelf at that height would foul it.
- A plate screw may not go into a pin hole. To have shelves on both sides of a middle hinge, a
  cabinet has several shelf ranges, or the job has `fit`.
- A cabinet's thickness is its own `thickness` if it gives one, and otherwise the job's. That sets
  its doors' height, where their cups are, where its panels lie and its largest overlay. The grid,
  the hinges' heights on the side and the sizes of the holes come from the job's settings.
- The overlay is measured from the opening: it's how far the door covers the top and bottom panels.
  It sets the door's height and where the cups are on it, but not how far they are from its hinged
  edge, which is a setting.
- The boring machine reads the line format that README.md defines.
- A length is 0 to 10,000 mm. One with a second decimal place is refused, and never rounded.
- A job file with an unknown field, or with two cabinets of one name, is refused.
- Hinges are spread evenly between the hinge offsets, and a single one goes in the middle. Each
  then moves to the nearest point halfway between two grid lines, or the lower one in a tie.
- A cabinet is refused if a shelf range runs past its top or has no grid line in it, if its two pin
  rows would touch or cross, or if two of its cups would. That's judged before any fitting.
- A level is the four pin holes at one grid height: front and back, on both sides. Each entry of
  `shelves_at` asks for one at the nearest grid line, or the lower in a tie, in a shelf range or
  not. Its holes are checked like any other pin holes, so one that's past an end of the side breaks
  its edge. No hole is listed twice.
- With `fit`, the inner hinges make way first, from the bottom up. One whose cup or screws are too
  close to an asked level moves by 32, 64 or 96, on every door, with its plates. It takes the
  shortest move, downward in a tie, that clears all asked levels and leaves it more than 35 from the
  hinges below and above, as those then stand, and on the same side of each. With no such move, it
  stays. The lowest and highest hinges never move.
- With `fit`, a level of a shelf range is then left out, whole, if any of its holes would be too
  close to a cup or a screw, or would reach a panel. An asked level is never left out, and counts as
  a level of each range that it's in. A range that has lost every level is refused, and the first
  one typed is named.
- The bottom panel covers a side from 0 to the cabinet's thickness, and the top panel from the
  height less that thickness to the height. A cabinet is refused if the edge of a pin hole or a
  plate screw reaches either, even just touching it. The refusal names the first such hole in the
  order of printing, and the bottom panel if it reaches both.
- A cabinet that has a door is refused if its overlay is more than its thickness, and the refusal
  gives that figure. With 0 hinges, any overlay is accepted.
- A cabinet that has a door is refused if the cup inset is more than 40. With 0 hinges, any inset is
  accepted.
- A cabinet that has a hole is refused unless its thickness is more than `hole_depth`. With no
  holes, it may be as thin as it likes. The job's own `thickness` has to be more than `hole_depth`,
  even if no cabinet uses it. There's no least amount of board that has to remain, and a cabinet has
  no hole depth of its own.
- One refused cabinet refuses the whole job. The refusal lists every such cabinet, with one kind of
  fault each. A bad shelf range, or rows or cups that touch, come first, since there's then no
  pattern. The rest are judged on the holes that remain after any fitting: all of the cups and
  screws that are too close, each with the nearest pin hole, then a broken edge, a hole under a
  panel, the overlay, a range with no level left, a board that's too thin for its holes, and last
  the cup inset.
- `explain` takes the cabinets in the order of printing. Each has a line for every entry of
  `shelves_at` that's off the grid, in the order typed, even a repeated one and even without `fit`.
  Then it has one for each hinge that moved, and one of the levels left out, rising, each once.
- `fit` and `shelves_at` are saved as typed, so a new order or a repeat in `shelves_at` is a change.
  `diff` names each after its owner's other fields. `show` writes each last, and only when it isn't
  the default.
- A cabinet's `thickness` is saved as typed, so adding, changing or removing it is a change, even if
  it equals the job's. `diff` names it after `shelves_at`, as `unset` in a revision that lacks it.
  `show` writes it at the very end of its cabinet, and only if it was given. It can't be `null`.
- Saving a job that's the same as its latest revision adds no revision, so a save is safe to repeat.
  The order of the cabinets in the file doesn't count as a change. A newer planner's holes do.
- A revision keeps the patterns that were planned for it, and prints those even if the planner changes.
  Saving its job again is refused if today's rules refuse it, even if it's the latest revision.
- `print` warns, before the patterns, if today's rules would refuse the revision's job. It doesn't
  if they'd only give it other holes. No other command warns.
- Printing never writes. So a revision whose save was killed can print, but its loss can go
  unnoticed until the job's next save.
- One account keeps the jobs. The log's files can be read only by the account that made them.
- Commands on one job wait for a save that's under way, and a save waits for any that are reading.
- A damaged journal is reported by every command, and nothing is printed from it, added to it or
  repaired. That includes one that has lost revisions.0 or revisions.1, or any revision that a save
  reported. One that has only lost its end is refused with README.md's advice for that, and no
  other. Damage before its end gets no advice, and needs a backup.
- A damaged last-saved is refused with the advice to remove it only if the log is sound and has a
  revision. A missing revisions.0 or revisions.1 is refused with the advice to make an empty one
  only if last-saved has a number, and the other file has every revision up to it.
- The first save after a journal has lost its end may write the log anew, in a folder `rebuilding`
  inside the job's. One that a killed save leaves behind is never read, and can be removed.
- A save that fails with "Try again" may have added its revision. Repeating it gives the number.
