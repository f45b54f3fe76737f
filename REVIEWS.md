# Reviews

## 2027-01-07, of 4b7fb6d
One bug, which delays plans and loses nothing. All trials used the built program, with
example/net.json unless they were about the config.

### What was tried
- 300 random configs, 116 of them with clashing schedules. The others got up to 250 soundings, at the
  edges of the rate and MUF bounds, and four kills. Every verdict and row matched a separate model.
- Odd numbers, times, line ends and config values, and 515 odd file names, each used three times.
- The plan file cut at every byte, removed during a run, and dropped in as a sounding.
- Links, pipes and folders in place of the paths, a stalled log pipe, and a log that can't be written.
- Half-written and open files, also in a busy folder, and a backlog of 10,000 soundings (18 s).
- Not tried: a network share, a power cut, a full disk under the plan, or a user other than root.

### Bug: a backlog of open files takes a minute for each file
**Input.** While the program is stopped, a sounder that never closes its files writes four whole
soundings, each under a new name. They're for 09:00, 09:15, 09:30 and 09:45 on 2026-10-07, with
`foE none` and a foF2 of 3.0. The MUF is 9.0 in the first three and 5.0 in the last. Then start the
program.

**Right answer.** All four are filed after about a minute, and row 09-10 is then 3815/none. README.md
says that an open file is left "for about a minute once it has a whole sounding", and none of these
changed after the start.

**What it did.** It filed them after 60, 120, 180 and 240 s. Until 240 s, row 09-10 was 7195/5330.5,
both above the newest sounding's working limit of 4250 kHz, and the log didn't say that any file was
waiting. In another run, a closed file waited behind six open ones. At that pace, catching up on a
day's 96 soundings would take over an hour and a half.

### Known gaps, for the owner to decide
README.md or NOTES.md names or allows each of these, but each could hurt a net. All were seen.
1. **A sounder that keeps one file open and rewrites it gets just one plan.** Its first sounding
   (MUF 9.0) was filed after a minute. The next (MUF 5.0) overwrote that file in `accepted/`, and was
   never judged or logged. The plan stayed at 7195/5330.5.
2. **A wrong foE after `foE none` can shut out good soundings for hours.** With 2.85, `none` and then
   28.5, the slip was accepted, and the next 17 soundings were rejected against it. The MUF fell to 4.0
   meanwhile, but the plan kept 7195/5330.5, and had no new sounding for four and a half hours.
3. **So can a wrong foF2, in the first sounding or after a gap.** 12.9 for 6.4, after 75 minutes of
   silence, was accepted, and the next four good soundings were rejected.
4. **A wrong MUF within the bounds sets the plan.** With foF2 steady at 6.425, a MUF of 29.8 for 9.8
   made 10200 every hour's primary, where the real working limit was 8330 kHz.
5. **A check-in moves without a word** (the open question in NOTES.md). With 5330.5 scheduled for 19
   to 21, a MUF of 5.0 at 09:00 made row 19-20 3815/1995, with no mark in the row or the log.
6. **Nothing warns of an old plan.** A sounding from three months ago gave a plan with no warning.
7. **A half-written sounding can be overtaken.** The 09:00 file was finished half a second after the
   09:15 one arrived, and was rejected as no newer.
8. **A low that's deleted from the plan file goes unnoticed.** Without its line, row 22-23 went from
   3815/1995 to 5330.5/3815 at the next start.

No page named this one: **a log that can't be written goes unnoticed.** With standard error on
/dev/full, a sounding was filed with no verdict logged (rule 10), and the program carried on. An owner
may well prefer that to losing plans.
