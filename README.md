# Cabinet Boring Planner

`boring` is a command for a small cabinet shop that builds on the 32 mm system. A designer describes
a job's cabinets in a file, and `boring` prints where the shop's boring machine should drill each
part: the rows of shelf-pin holes and the hinge plates' screws in the sides, and the hinge cups in
the doors. It refuses a job that would spoil a part, or put a hinge too close to a shelf-pin hole.
Clients change their minds, so it also keeps each change to a job as a numbered revision, which the
shop can print again or compare with another.

## A first job
Build the program from the top of this project, and put it on your PATH:

    $ stet build -o tmp/boring
    $ export PATH="$PWD/tmp:$PATH"

A job is a JSON file. This one is [examples/kitchen.json](examples/kitchen.json), and its lengths
are in millimetres:

    {
      "settings": { "clearance": 5 },
      "cabinets": {
        "base": {
          "height": 720, "depth": 560, "overlay": 16, "hinges": 2,
          "shelves": [{ "from": 300, "to": 420 }]
        },
        "pantry": {
          "height": 2100, "depth": 560, "overlay": 16, "hinges": 3, "hinged": "both",
          "shelves": [{ "from": 300, "to": 960 }, { "from": 1140, "to": 1800 }]
        }
      }
    }

`preview` prints each part's pattern, and saves nothing. The first is the base cabinet's left side,
which has two rows of four pin holes, and two screws for each hinge:

    $ boring preview examples/kitchen.json
    PART base left-side 720.0 560.0
    HOLE pin 37.0 320.0 5.0 13.0
    HOLE pin 37.0 352.0 5.0 13.0
    HOLE pin 37.0 384.0 5.0 13.0
    HOLE pin 37.0 416.0 5.0 13.0
    HOLE pin 523.0 320.0 5.0 13.0
    HOLE pin 523.0 352.0 5.0 13.0
    HOLE pin 523.0 384.0 5.0 13.0
    HOLE pin 523.0 416.0 5.0 13.0
    HOLE plate 37.0 64.0 5.0 13.0
    HOLE plate 37.0 96.0 5.0 13.0
    HOLE plate 37.0 608.0 5.0 13.0
    HOLE plate 37.0 640.0 5.0 13.0
    END 12
    ...

`save` keeps the job under a name. Its first save also notes that it has started a *journal*, which
is the set of files that holds the job's revisions:

    $ boring save kitchen examples/kitchen.json
    journal: revisions wasn't in jobs/kitchen.job, so a new empty one was created there
    saved kitchen revision 1

Now the client wants the shelves to go higher. `show` prints a revision as a job file, to edit and
save again, and `diff` says what the change does to the holes:

    $ boring show kitchen | sed 's/420/450/' > tmp/higher.json
    $ boring save kitchen tmp/higher.json
    saved kitchen revision 2
    $ boring diff kitchen 1 2
    cabinet base: shelves [300.0 to 420.0] -> [300.0 to 450.0]
      PART base left-side 720.0 560.0
    + HOLE pin 37.0 448.0 5.0 13.0
    + HOLE pin 523.0 448.0 5.0 13.0
      PART base right-side 720.0 560.0
    + HOLE pin 37.0 448.0 5.0 13.0
    + HOLE pin 523.0 448.0 5.0 13.0

`print` gives any revision's patterns for the machine, or the latest's if you leave out the number.
`boring history kitchen` lists the revisions, with the time that each was saved.

    $ boring print kitchen 1
    JOB kitchen 1
    PART base left-side 720.0 560.0
    ...

If the shelves went as high as the top hinge, the job would be refused, and nothing would be saved.
Each line of that refusal names both holes:

    $ boring show kitchen | sed 's/450/620/' > tmp/too-high.json
    $ boring save kitchen tmp/too-high.json
    boring: cabinet base is refused: the plate screw at x=37.0 y=608.0 on left-side is closer than 5.0 mm to the shelf-pin hole at x=37.0 y=608.0 on left-side
    boring: cabinet base is refused: the hinge cup at x=22.5 y=622.0 on left-door is closer than 5.0 mm to the shelf-pin hole at x=37.0 y=608.0 on left-side

A cabinet is also refused for a hole that would break an edge, lie under the top or bottom panel or
go through its board, for a door that's taller than the cabinet, and for a cup that's more than
40 mm from its door's hinged edge. [NOTES.md](NOTES.md) lists every fault.

Jobs are kept in ./jobs, or in the folder that `--data DIR` names. The exit code is 1 if a cabinet
is refused, 2 for a mistake in the command or the job file, and 3 for trouble with the disk or a
damaged journal.

## The job file
A job has `cabinets`, each under its name, and may have `settings`. Lengths are in millimetres, with
at most one decimal place. A job's or a cabinet's name has only letters, digits, `-` and `_`.

| A cabinet's | Is |
|-|-|
| `height`, `depth` | the size of its sides |
| `shelves` | a list of ranges to bore for pins, `from` and `to` a height above the bottom edge |
| `overlay` | how far a door reaches past the opening, at the top and at the bottom, which sets the door's height: at most the cabinet's thickness, if it has a door |
| `hinges` | how many each door has, or 0 for no door |
| `hinged` | `left` (the default), `right`, or `both` for a pair of doors |
| `shelves_at` | a list of heights that the client wants shelves at, empty by default |
| `thickness` | of its panels and doors, by default the job's: more than `hole_depth`, if it has any hole |

| Setting | Default | Is |
|-|-:|-|
| `system_line` | 32 | the height that the grid is measured from, above a side's bottom edge |
| `setback` | 37 | from a side's front and back edges to its pin rows |
| `clearance` | 5 | the least gap between the edges of a pin hole and a cup or a screw |
| `thickness` | 18 | of the panels and doors, in a cabinet that gives none: more than `hole_depth`, even if no cabinet uses it |
| `hole_depth` | 13 | of every hole |
| `hinge_offset` | 80 | from a side's ends to the outer hinges, before they're moved to the grid |
| `cup_inset` | 22.5 | from a door's hinged edge to a cup's centre: at most 40, if any cabinet has a door |
| `plate_setback` | 37 | from a side's front edge to the plate screws |
| `fit` | `false` | whether to fit the pins and the hinges around each other |

## Fitting shelves and hinges around each other
A *level* is the four pin holes at one grid height: front and back, on both sides. Each entry of
`shelves_at` gets one at the nearest grid line, and that's never left out. With `"fit": true`, an
inner hinge that's too close to such an *asked* level moves by up to 96 mm. Then the shelf ranges
leave out each level that a hinge or a panel is in the way of. A hinge that's still too close is
refused, and so is a range that has no level left. [NOTES.md](NOTES.md) has the exact rules.

`explain` says what was done, and saves nothing. Its heights are on the side, and its hinges are
numbered from the bottom. It prints nothing if nothing was moved or left out. In
[examples/fitted.json](examples/fitted.json), the client wants a shelf just where the middle hinge
would be:

    $ boring explain examples/fitted.json
    wall: shelf 450.0 is bored at 448.0
    wall: hinge 2 moved from 464.0 to 496.0
    wall: left out 480.0, 512.0

## The machine's line format
The patterns have four kinds of line:

    JOB kitchen 1                     the job and its revision, which a preview leaves out
    PART base left-side 720.0 560.0   cabinet, part, height, and width or - for a door
    HOLE pin 37.0 320.0 5.0 13.0      pin, plate or cup, then x, y, diameter and depth
    END 12                            how many holes the part has

Holes are bored in a part's inside face. x is from a side's front edge or a door's hinged edge, so
left and right parts are mirror images, and y is from the part's bottom edge. `diff` says what the
designer changed, and marks with `-` and `+` the PART and HOLE lines that only one revision has.

## What's proved
A proof covers every input, where a test covers only those that it tries.

These hold for every job that the planner accepts, whatever its settings, with each cabinet judged
by its own thickness if it gives one:
- Each cabinet has two sides and just the doors that it asks for. Their sizes, how high a door
  hangs and each hole's depth follow from the job. A cup is 35 mm across, and any other hole 5 mm.
- Every pin hole is on the 32 mm grid from the system line, at the setback, and in a shelf range or
  at an asked level. Every asked level is bored, and every level has all four holes.
- A range loses a level only with `fit`, and only if it would reach a panel or be too close to a cup
  or a screw that's bored. Each range keeps at least one.
- Each door has one cup for each hinge, at the cup inset. With the door hung, the side has a plate
  screw 16 mm above each cup and another 16 mm below.
- Hinges are spread evenly, and each then goes to the nearest point halfway between two grid lines.
  With `fit`, one moves from there just as [NOTES.md](NOTES.md) says.
- There are no other holes, and each is listed once, in order.
- A cabinet that's accepted without `fit` is accepted with it, and has the same patterns.
- A change to other cabinets, such as to their thickness, neither changes a cabinet's patterns nor
  gets it refused. One refused cabinet still refuses the whole job.
- A cabinet that gives the job's thickness is accepted just when it would be with none, and has the
  same patterns.
- No cup or plate screw is closer to a pin hole on its side than the clearance, measured as
  [NOTES.md](NOTES.md) says.
- No hole reaches an edge of its part, goes through it or cuts into a different hole. A door's far
  edge isn't known, since a job gives no widths, but no cup's centre is more than 40 mm from the
  hinged edge.
- Every hole in a side lies clear between the top and bottom panels, without touching either.
- No door is taller than its cabinet, or hangs past its top or bottom.
- Each shelf range is within its cabinet and has a grid line, and neither the pin rows nor the cups
  touch.

These hold for every job that it refuses:
- It names a cabinet, and each fault that it names is one that the cabinet really has. So a sound
  job is never refused.
- A refusal for being too close names both holes of each pair. The job calls for both, and they do
  collide.
- If a cabinet has room for its shelves and hinges, its refusal names every cup and screw that's too
  close after any fitting, each with its nearest pin hole. That's proved once its holes are laid
  out. That no other fault, such as too large an overlay, gets it refused earlier is only tested.

These are about revisions, and the first three are proved only in part:
- Each change gets the next number, starting at 1. It's proved that a journal is read only in that
  order, and that a save either adds one revision after the latest, with the new job and its
  patterns, or finds that the latest is the same. Finding the latest revision is only tested, and so
  is writing the log anew after it has lost its end.
- A revision is on the disk before its number is reported. It's proved that a save writes, then
  waits for the disk, and reports only if that wait succeeds. That the wait covers the new revision
  is only tested.
- A journal that has lost a reported revision is refused. It's proved that a save notes its number
  in a file, last-saved, before it reports, and that a job is neither printed nor saved if it has
  fewer revisions than that file says, or if the file is there but can't be read. That the file
  holds the number that was reported is only tested.
- Reading a job only reads, locks and syncs its files, even one that has lost its end.

The proofs don't cover reading a job file or turning its holes into printed lines, and they don't
rule out a panic. The limits on a length, a name and the job's hole depth are checked at run time,
as a job is read. When a revision is printed, its job is planned again to decide on a warning, but
its saved holes aren't checked.

## What's only tested
Tests try these rules on many inputs, but no proof covers them:
- The planner doesn't panic. It reports the right one of several faults, and names the right one of
  several holes under a panel, or ranges with no level. A slow, separate planner checks these, and
  all of the geometry above, with every setting.
- The refusal of a board that's too thin names the right hole.
- `explain` prints just what was moved or left out, which the slow planner checks too.
- A refusal lists every cabinet at fault, and prints all that the check of the clearance found.
- Revisions read back the same, with no gap in their numbers, after a kill, a power cut or a disk
  error at each step of a save, and when several commands run at once.
- Every command refuses a journal that's damaged, shortened, emptied or wrongly numbered, or that
  has lost a file, and leaves it as it is. If the refusal says to remove or make a file, the job can
  then go on, with every revision that's still whole.
- A journal that has lost its end keeps each revision that's still whole, even after a killed save,
  a full disk or an earlier loss, and whatever fails in the next save.
- A revision from an older planner prints, shows and compares as it was planned, even if it would
  now be refused. An old job isn't a new revision just because it lacks `fit`, `shelves_at` and a
  cabinet's `thickness`.
- `print` warns of just the faults that would refuse a revision's job today.
- Job files are read, and refusals and patterns are worded, as this page says.
- A diff names each field that changed, and has exactly the lines by which two printed revisions
  differ.

## If a journal is damaged
Every command refuses a job whose journal is damaged. The journal is in the job's folder, NAME.job.
It has a log of the revisions, which is in one of the files revisions.0 and revisions.1, and two
notes: revisions.end has the log's length, and last-saved has the last number that a save reported.
The refusal says which of these to do there:
- If last-saved is damaged and the log is sound, remove last-saved. Every revision is still there.
- If the log has lost the file that it wasn't using, revisions.0 or revisions.1, make an empty file
  of that name. Every revision is still there. Do this only if the refusal says to.
- If the journal has only lost its end, and no backup has what's lost, remove revisions.end and
  last-saved, and go on with the revisions that are left. The lost numbers are then used again. That
  works for a journal from any release, unless it was cut within the first 64 bytes of its file,
  which spares no revision.

If the refusal gives no advice, as for damage before the journal's end, restore the whole folder
from a backup. That loses the revisions since the backup, and their numbers are used again.

Damage can go unseen, and a lost number be used again, only for revisions that last-saved doesn't
count. That's one whose save failed or was killed, even if it has been printed since, and all of a
job's if that file is lost or removed, or an older release saved them. The job's next save counts
them all. A whole folder that's put back from an old backup looks sound, too.

## Jobs from older releases
A saved revision always prints as it was planned, with exit code 0. If today's rules would refuse
it, `print` also gives each line of that refusal as a warning, on standard error:

    boring: warning: cabinet base would now be refused: the overlay 160.0 is more than the thickness 18.0

A release from before a cabinet's own `thickness` can't read a job that this one has added a
revision to.

## Large jobs
Each command replays the job's whole journal. That takes under a second for two revisions of 5,000
cabinets, or for 200 revisions of 20.

## Finding your way in the code
- src/main.stet reads the command line, and src/command/ words the patterns and the diffs.
- src/geometry/ is the planner, which starts in plan.stet. promises.stet and grounds.stet state what
  its patterns and its refusals must be, and src/geometry/proofs/ has the longer proofs.
- src/storage/ keeps the revisions. journal.stet saves and reads them, and damage.stet has the
  advice for each kind of damage.
- src/end_to_end/ tests whole commands, with a file for each subject. A module's own tests are
  beside it, and the scripts in test/ run the built program on large jobs.

`stet prove --thorough` checks the proofs, and `stet test --thorough --scripts` runs every test.
