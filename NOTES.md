# Notes

## Open questions about the spec
1. **How far is a hinge cup from a shelf-pin hole, when one is in the door and the other in the
   side?** The planner counts only the difference in height, with the door hung. The hinge's arm
   runs back from the cup across the row, so a shelf at that height would foul it. No straight-line
   measure is shorter, so this refuses whatever one of those would.
2. **Is the clearance between centres or between edges?** Between edges, which is the stricter. A
   gap of exactly the clearance is accepted.
3. **May a plate screw go into a shelf-pin hole,** as it does in many shops? The spec's rule says
   no, so it's refused. A tall cabinet could then have no shelves on both sides of a middle hinge,
   so a cabinet may have several shelf ranges.
4. **What is the overlay measured from?** From the opening: it's how far the door covers the top
   and bottom panels. It sets the door's height and where the cups are on it. It doesn't move a cup
   toward or away from the door's edge, which depends on the make of hinge and is a setting.
5. **What does the boring machine read?** The spec gives no format, so README.md defines one.
6. **May a hole lie where the top or bottom panel meets the side?** It's accepted, as long as it's
   inside the side's edges. So with a system line of 9, shelves from 0 get a pin hole that the
   bottom panel covers, and a small hinge offset can put a plate screw there. It could be refused.
7. **Is there a limit to the overlay?** None but that of any length. So 160 typed for 16 gives a
   720 mm cabinet a 1,004 mm door, with no warning. One above the thickness could be refused, but
   that would also refuse a door that's meant to hang below its cabinet.
8. **Should printing a revision protect it as saving does?** A save that's killed can leave a whole
   revision, which then prints. If the log is damaged there before the next save, the revision goes
   unnoticed and its number is used again. Closing that gap means that `print` has to write, so it
   would fail on a full or read-only disk.
9. **Do several accounts share the jobs?** The log's files can be read only by the account that made
   them, so another would be denied until their permissions are changed.

## Rules that must always hold
1. Every shelf-pin hole is on the 32 mm grid from the system line, in whole tenths of a millimetre.
2. No hinge cup or plate screw is closer to a shelf-pin hole than the clearance. A job that breaks
   this is refused, and the refusal names both holes.
3. The machine is never told to spoil a part, by a hole that runs off its edge, through it or into
   another hole.
4. A door's cups line up with the plates on its side.
5. A revision that was saved reads back the same, whatever crashes, and none is ever half saved.
6. A job's revisions are numbered 1, 2, 3 and so on, with no gap and no number used twice.
7. The differences between two revisions leave out no hole that changed.

## Other rules
- A length is 0 to 10,000 mm. One with a second decimal place is refused, and never rounded.
- A job file with an unknown field, or with two cabinets of one name, is refused.
- Hinges are spread evenly between the hinge offsets, and a single one goes in the middle. Each
  then moves to the nearest point halfway between two grid lines, or the lower one in a tie.
- A cabinet is refused if a shelf range runs past its top or has no grid line in it, if its two pin
  rows would touch or cross, or if two of its cups would.
- One refused cabinet refuses the whole job. The refusal lists every such cabinet, with one kind of
  fault each. A fault in the line above comes first, since there's then no pattern. Next come all of
  the cups and screws that are too close, each with the nearest pin hole, and last a broken edge.
- Saving a job that's the same as its latest revision adds no revision, so a save is safe to repeat.
  The order of the cabinets in the file doesn't count as a change. A newer planner's holes do.
- A revision keeps the patterns that were planned for it, and prints those even if the planner changes.
- Commands on one job wait for a save that's under way.
- A damaged journal is reported by every command, and nothing is printed from it, added to it or
  repaired. That includes one that has lost revisions.0 or revisions.1, or any revision that a save
  reported.
- A save that fails with "Try again" may have added its revision. Repeating it gives the number.
