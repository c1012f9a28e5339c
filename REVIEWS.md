# Reviews

## 2027-01-07, of 60cab52
One bug, in going on from a shortened journal. No wrong pattern was found.

### Bug: after an interrupted save, a journal that loses its end loses every revision
Input, in an empty folder that has examples/kitchen.json:

    for d in 561 562 563 564; do sed "s/560/$d/" kitchen.json > $d.json; done
    for d in 561 562 563; do boring save k $d.json; done
    strace -f -o /dev/null -e inject=fdatasync:signal=KILL boring save k 564.json   # killed
    boring save k 564.json                      # k is unchanged from revision 4
    truncate -s -100 jobs/k.job/revisions.1     # the log's last 100 bytes, all in revision 4
    boring history k
    rm jobs/k.job/revisions.end jobs/k.job/last-saved
    boring print k 1

The right answer: `history` says that the journal has lost its end, with README.md's advice. Once
the two files are removed, revisions 1 to 3 print, and the next save is 4. README.md says that if a
journal "has only lost its end", you can remove those files "and go on with the revisions that are
left". NOTES.md says that such a journal "is refused with README.md's advice, and no other". The
program does all of this if no save was killed, and the log (then revisions.0) is cut in revision 4.

What it did: `history` said only `boring: job k: the journal is damaged`, and exited with 3. With
the two files removed, `history`, `print k 1`, `show k 1`, `diff k 1 2` and `save` all still did the
same. So a shop with no backup can't get at any revision of the job, though the cut spared three.

It also happened after a plain Ctrl-C, with no strace. Later saves don't mend it: it happens
whenever the cut reaches a revision that the journal had just after the interruption. A cut that
takes only newer revisions gets the advice, and that works.

### For the owner to decide
These are gaps that README.md or NOTES.md names. Each was tried, and each could spoil a part.
1. **An old revision that today's rules refuse prints with no warning** (NOTES.md, rule 9). The
   sample job `utility` prints a screw under the top panel in revision 1, and a 1,004 mm door for a
   720 mm cabinet in revision 2, both with exit 0. Should `print` warn on standard error?
2. **Two different printouts can have the same JOB line.** Kill a save after its write, and print
   that revision as `JOB k 2`. If the log then loses its end, `print` gives revision 1 as the latest
   with no warning, and the next save is a different `JOB k 2`. Putting back an old backup does the
   same. Should the JOB line carry something more, such as the time of the save?
3. **Nothing checks a cup against a door's far edge.** `"cup_inset": 225`, typed for 22.5, is
   accepted, and bores every cup 225 mm in. Should the inset have a limit, or a door a width?

### What was tried, with no other bug
- 60,000 random cabinets against a model written for this review, with varied settings, `fit`, asked
  shelves and their own thickness. The patterns, `explain` and the kind of each refusal all agreed.
  80 of those jobs were also saved, printed, shown, saved again and diffed.
- About 90 odd job files: number forms, limits, nulls, repeated and escaped keys, odd names, a
  byte-order mark, two documents in one, and thicknesses from 0 to 10,000.
- A kill, an I/O error or a full disk at each write, sync, truncation and rename of a save, and then
  a kill at each of those in the next save: 864 runs, with no revision lost and no gap.
- Flipped bits, cuts, zeroed blocks and doubled contents in each of a journal's files, with and
  without an earlier kill. No reported revision was lost without a refusal.
- 60 saves and 60 prints at once, a job's folder replaced during a save, links, one data folder
  inside another, `show` piped into `save`, a full output, and the four journals of older releases.
- Two revisions of 40,000 cabinets: each command took under 3 s, and at most 1.6 GB.

## 2027-01-07, a second review, of bda4a96
No new bug. The one above is still there, and it can happen without an interrupted save.

### The bug above also follows a full disk, or an earlier recovery
Start with the same four job files, and run either of these:

    # A save that's refused for a full disk, and then repeated.
    for d in 561 562 563; do boring save k $d.json; done
    strace -f -o /dev/null -e inject=pwrite64:error=ENOSPC boring save k 564.json  # disk is full
    boring save k 564.json                      # saved k revision 4

    # A shop that has followed README.md's advice once.
    for d in 561 562 563 564; do boring save k $d.json; done
    truncate -s 11000 jobs/k.job/revisions.0    # cuts revision 4
    rm jobs/k.job/revisions.end jobs/k.job/last-saved
    boring save k 564.json                      # saved k revision 4

Then:

    truncate -s 8000 jobs/k.job/revisions.1     # cuts revision 3, and spares 1 and 2
    boring history k
    rm jobs/k.job/revisions.end jobs/k.job/last-saved
    boring print k 1

The right answer: `history` gives README.md's advice, and then revisions 1 and 2 can be read, for
the reasons above. After four plain saves and the same cut, of revisions.0, that's what happens.

What it did: both commands said only `boring: job k: the journal is damaged`.

### For the owner to decide
1. **One bad byte locks a shop out of a whole job.** NOTES.md says that nothing is printed from a
   damaged journal. With a byte changed in revision 3, `print k 1` is refused, and a shop with no
   backup has no way on. Should the revisions before the damage be readable?
2. **README.md sends a shop to its backup when no revision is lost.** If last-saved is empty or
   garbled, or the log's unused 64-byte file is missing, every command is refused with no advice.
   Restoring the folder then loses each revision since the backup, and uses their numbers again.
   Removing last-saved, or making an empty file in the missing one's place, brought them all back.
   Should the refusal say so for last-saved?
3. **Prints that overlap keep a save waiting.** With four loops printing a job of 200 revisions of
   20 cabinets, a save waited until they stopped, 69 s later. With two loops it took 0.5 s. Nothing
   was lost. Will a shop ever read one job that steadily?
4. **A cup may leave only 0.1 mm of its door.** A cabinet with `"thickness": 13.1` is accepted with
   the default 13 mm holes, as NOTES.md allows. Should some least amount of board have to remain?

### What was tried, with no other bug
- The exact words of 31,774 cabinets' refusals, against a new model: which fault and which holes.
- 25 jobs edited a field at a time, to 3,917 revisions, with cabinets named like the formats' own
  words. Each revision printed and showed rightly, and a `diff` from another one rebuilt its holes.
- About 6,700 saves and prints with a fault injected: once or for good, in reads, opens and locks as
  well as writes, and on logs of 1 MB. No revision was lost, and no number was used twice.
- 150 large saves sent one of four signals at a random time, and 600 made-up power cuts that kept
  only some blocks of the last write.
- About 800 damaged logs, each with README.md's two files then removed. Damage in the middle was
  never taken for a lost end, so the advice never threw away a sound later revision.
- A disk that stalls for 35 s, pipes that stall for 70 s, closed and non-blocking outputs, low
  limits on open files and file size, odd job names, revision numbers and `--data` paths, stray
  files in a job's folder, and copied and hard-linked folders.
- The release before a cabinet's `thickness`, on a newer journal. It says to use the later release,
  and changes nothing.
- 1,000 revisions of 20 cabinets: `save`, `print` and `diff` each took 0.3 s or less.
