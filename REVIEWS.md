# Reviews
Each says what was true of the commit that it names. Of their bugs, only the second review's bug 3 is
still there. Gap 5 is closed, and so is gap 2 where the foE is above its own foF2.

## 2027-01-07, of 4b7fb6d
One bug, which delays plans and loses nothing. All trials used the built program, with
example/net.json unless they were about the config.

### What was tried
- 300 random configs, 116 of them with clashing schedules. The others got up to 250 soundings, at the
  edges of the rate and MUF bounds, and four kills. Every verdict and row matched a separate model.
- Odd numbers, times, line ends and config values, and 515 odd file names, each used three times.
- The plan file cut at every byte, removed during a run, and dropped in as a sounding.
- Links, pipes and folders in place of the paths, a stalled log pipe, and a log that can't be written.
- Half-written and open files, also in a busy folder, and a backlog of 10,000 soundings (18 s).
- Not tried: a network share, a power cut, a full disk under the plan, or a user other than root.

### Bug: a backlog of open files takes a minute for each file
**Input.** While the program is stopped, a sounder that never closes its files writes four whole
soundings, each under a new name. They're for 09:00, 09:15, 09:30 and 09:45 on 2026-10-07, with
`foE none` and a foF2 of 3.0. The MUF is 9.0 in the first three and 5.0 in the last. Then start the
program.

**Right answer.** All four are filed after about a minute, and row 09-10 is then 3815/none. README.md
says that an open file is left "for about a minute once it has a whole sounding", and none of these
changed after the start.

**What it did.** It filed them after 60, 120, 180 and 240 s. Until 240 s, row 09-10 was 7195/5330.5,
both above the newest sounding's working limit of 4250 kHz, and the log didn't say that any file was
waiting. In another run, a closed file waited behind six open ones. At that pace, catching up on a
day's 96 soundings would take over an hour and a half.

### Known gaps, for the owner to decide
README.md or NOTES.md names or allows each of these, but each could hurt a net. All were seen.
1. **A sounder that keeps one file open and rewrites it gets just one plan.** Its first sounding
   (MUF 9.0) was filed after a minute. The next (MUF 5.0) overwrote that file in `accepted/`, and was
   never judged or logged. The plan stayed at 7195/5330.5.
2. **A wrong foE after `foE none` can shut out good soundings for hours.** With 2.85, `none` and then
   28.5, the slip was accepted, and the next 17 soundings were rejected against it. The MUF fell to 4.0
   meanwhile, but the plan kept 7195/5330.5, and had no new sounding for four and a half hours.
3. **So can a wrong foF2, in the first sounding or after a gap.** 12.9 for 6.4, after 75 minutes of
   silence, was accepted, and the next four good soundings were rejected.
4. **A wrong MUF within the bounds sets the plan.** With foF2 steady at 6.425, a MUF of 29.8 for 9.8
   made 10200 every hour's primary, where the real working limit was 8330 kHz.
5. **A check-in moves without a word** (the open question in NOTES.md). With 5330.5 scheduled for 19
   to 21, a MUF of 5.0 at 09:00 made row 19-20 3815/1995, with no mark in the row or the log.
6. **Nothing warns of an old plan.** A sounding from three months ago gave a plan with no warning.
7. **A half-written sounding can be overtaken.** The 09:00 file was finished half a second after the
   09:15 one arrived, and was rejected as no newer.
8. **A low that's deleted from the plan file goes unnoticed.** Without its line, row 22-23 went from
   3815/1995 to 5330.5/3815 at the next start.

No page named this one: **a log that can't be written goes unnoticed.** With standard error on
/dev/full, a sounding was filed with no verdict logged (rule 10), and the program carried on. An owner
may well prefer that to losing plans.

## 2027-01-07, a second review, of 42ac825
Three bugs, none of which an ordinary sounder would meet. The first two need one that goes on writing
to an open file after its four lines. The code hasn't changed since the review above, so its bug and
gaps still stand. All trials used the built program, with example/net.json. Soundings are for
2026-10-07, with `foE none` and a foF2 of 3.0, unless they say otherwise.

### What was tried
- 697 runs, each with a disk error or a kill aimed at one system call by strace, and then a restart.
  All but one (gap 9) ended with the same plan and the same files as a clean run.
- A plan save that runs out of room, a move that takes 70 s, SIGTERM on a slow disk, a disk that can't
  rename without replacing, and no inotify watches left.
- Writers that add 1 to 1,000 lines a second, write in blocks, hold a lease, or reopen a file in a loop.
- Two replanners fed by hard links, the archive fed back in, and the archive removed during a run.
- 27 spellings of the paths, closed standard streams, nohup, times in the years 0 to 9999, a leap
  second, and absurd modification times.
- 10,000 rejections (16 s), 96 files of 1 MiB (3 s), 96 soundings among 500,000 other files (2 s), and
  6,000 soundings in one run, in which memory didn't grow.
- Not tried: a real network share, full disk or power cut, or a user other than root.

### Bug 1: a sounding can set the plan, and then be filed as rejected
**Input.** A writer puts a whole sounding for 09:00, with a MUF of 4.0, in 0900.sounding, and keeps it
open. A minute later, just as the log says `accepted`, it adds `hmF2 2`, the first part of a further
line. That has to come before the file is moved, a matter of milliseconds, so I timed it by the log.
Then either:
- (a) it closes the file as it is, or
- (b) a closed sounding for 09:15, with a MUF of 9.0, has been waiting. The writer adds `50` and a line
  break after 2 s, and closes the file. A sounding for 10:00, with a MUF of 9.0, follows.

**Right answer.** The file ends in `accepted/`, or else leaves no trace in the plan. SPEC.md says that a
sounding that's set aside changes nothing, and never becomes the one that later soundings are compared
with (rule 5). In (b), the finished file is a good sounding and came first, so it's accepted (rule 9).

**What it did.** Both times it logged the file as accepted, saved its plan, and later logged it as
rejected and moved it to `rejected/`.
- In (a), the reason was "it doesn't end with a line break". `accepted/` had nothing, but the plan file
  still gave 09:00 as the last accepted sounding, and had no channel from 06 to 18.
- In (b), the reason was "it's no newer than the last accepted sounding". Its MUF stayed as the hour's
  low, so row 09-10 was 3815/none, 3400, 1, `doubtful`. The two files in `accepted/` both have a MUF of
  9.0, which would give 7195/5330.5.

### Bug 2: an open file that keeps growing can hold up every plan
**Input.** A writer puts a whole sounding for 09:00, with a MUF of 9.0, in 0900.sounding. It keeps the
file open, and adds the line `h` about every millisecond. After 5 s, a closed sounding for 09:15
arrives, with a MUF of 5.0.

**Right answer.** Both are filed after about a minute, and row 09-10 is 3815/none. README.md says that
other lines are skipped, and that an open file is left "for about a minute once it has a whole
sounding". NOTES.md lets later soundings wait for a file that changes, but this one's sounding never did.

**What it did.** For seven minutes it judged neither, made no plan, logged nothing and kept a core
busy. It took them only when I closed the file, at 758 kB. With a line every 2 ms, it took two minutes.
So it did with ten lines a second, when each sync was made 50 ms slower, as on an SD card. On the normal
disk, up to 100 lines a second took the one minute.

### Bug 3: it won't start if `--drop` ends in `/.`
**Input.** `--drop drop/.` or `--drop ./drop/.`, where `drop` is a folder.

**Right answer.** It watches that folder, as it does for `drop/`, `drop/./` and `.`.

**What it did.** It exited with 1 and wrote no plan. The error names neither the option nor the path:
`"(an invalid path, such as one with a name that's empty, . or .., or contains a slash)": the path or
the operation is invalid`.

### More known gaps, for the owner to decide
README.md or NOTES.md names or allows each of these. All were seen.

9. **A sounding that can't be read for a moment is overtaken.** A first backlog had a good 09:00, a
   09:15 with a wrong foF2 of 9.0, and a good 10:00. With one read of 09:00 denied, the wrong one was
   accepted, and both good ones were rejected. A sounder that sets a file's mode last could cause that.
10. **An open file with no last line break is never taken, or mentioned.** After 150 s the log had
    nothing on it. A sounder that always writes so would get no plans and no warning.
11. **A corrected sounding counts or not by its name.** 0900.sounding (MUF 9.0) was followed by
    0900-rescaled.sounding (MUF 5.0), for the same time. A running program rejected the correction, and
    kept 7195/5330.5. One that was started afterwards rejected the original, and gave 3815/none.
12. **A further line that begins with a field's name costs the sounding.** `MUF factor 3.1`,
    `time zone UTC` and `foE quality A` each got it rejected, as having that line twice. README.md says
    only that other lines are skipped.
