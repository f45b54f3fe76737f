# Notes

## Rules that must always hold
### Plans
1. Every channel in a plan is licensed for its hour.
2. No row's limit or channel is above the working limit of the last accepted sounding.
3. A row's primary is the first of these that exists and that rule 2 allows: the hour's scheduled
   channel, its highest licensed channel within the row's limit, and its lowest licensed channel. It's
   marked `doubtful` if it's above the row's limit. The backup is the highest other licensed channel
   within the row's limit, so it's never the primary, however often that frequency is listed.
4. An hour has a primary if any of its channels is within the working limit, whatever the history and
   the schedule are.
5. Every hour with a scheduled channel says either `scheduled` or `moved`. A schedule makes no
   difference to any other hour, and a config that schedules an hour on two frequencies is refused.
6. A plan depends only on the config and the accepted soundings. Rejected soundings, copies, restarts
   and kills make no difference to it, or to which sounding the next one is compared with.

### Soundings
7. A sounding whose foE or foF2 has moved faster than the allowed rate is rejected. A change that
   exactly equals the limit is accepted. A missing foE never lets a foF2 that moved too fast through.
8. No sounding is accepted with a MUF outside the net's bounds, or a foE above its own foF2.
9. Soundings that are written one at a time, oldest first, are judged in that order.

### Files
10. A file that's cut off before it's judged, or lacks one of its four lines, is never taken for a
    sounding. Nor is one that's known to be open for writing, until its sounding has stayed the same
    for a minute.
11. No sounding is lost, even by a crash or a power cut. It ends up accepted, or set aside with a
    reason, and its verdict is logged before its file is moved.
12. A file in `accepted/` or `rejected/` is the very one that was judged, even if its name is reused.
    One whose sounding has set a plan goes to `accepted/`, whatever is added to it afterwards, and
    even if the program is killed in between.
13. Only one running replanner writes a plan file, and one whose remembered part can't be read is left
    alone.
14. The program writes only in the plan folder, to the plan and in the drop folder.

## Other rules
### Judging a sounding
- A rate is rounded up. At 100 kHz a minute, 1,500 kHz in 15 minutes is accepted and 1,501 kHz isn't.
- The rate uses the times inside the soundings, to the second. One limit serves both layers, and the
  reason names foF2 if both broke it.
- Of several reasons to reject a sounding, the first is given: its time, its rates, its MUF, and then
  a foE above its foF2.
- An exact copy of the last accepted sounding goes to `accepted/`, and changes nothing.
- Of two different soundings for one time, a running program keeps the first to arrive, and a backlog
  the one whose name sorts first. The other is rejected as no newer, even if it's a correction.
- The bounds on the MUF and on foE are for new soundings. Those in the plan file stay, whatever they
  are, and a copy of the last one still goes to `accepted/`.
- `999.90` and `999.900` mean no foE too, and `None` is malformed.

### The plan file and the log
- Until a sounding is accepted, the plan file has one line that says so.
- A plan stays until it's replaced. Nothing warns of a sounder that has fallen silent.
- The plan file keeps the lows of the last accepted sounding's hour and of the 336 hours before it,
  whatever `history_days` is. A plan file from before they were kept has only its own sounding's MUF.
- The remembered part can't be read if it's missing or cut short, has a line that isn't a low, is out
  of order, or doesn't fit the file's sounding. A line that was deleted from the middle, or a MUF
  that was changed to another, goes unnoticed.
- The log joins neighboring hours that have the same channels, whatever their limits, and doesn't say
  which are scheduled, moved or doubtful. Its `limit_khz` is the working limit, and it has no `foE_khz`
  for a sounding with no foE.
- A file that's judged again, after a crash or a change, is logged again.

### When a file is taken
- The folder is listed at each change and also every 10 seconds, so a network share works too.
- A file with all four lines is taken unless it's known to be open. Linux only tells that on a local
  disk, to the file's owner or root. If a script reopens the file for each line, any further lines are
  set aside as a second file.
- An open file's minute begins when its sounding is first seen in that file, even if it's behind
  others. A restart begins it again, and further lines don't.
- An open file with no last line break is never taken, and the log doesn't mention it.
- A file that's half-written or unreadable is set aside once it has been unchanged for a minute, unless
  it's known to be open. A file over 1 MiB counts as unreadable.
- Later soundings wait for a whole one that's open, or whose sounding changes before it's filed, and
  for a file that a disk error has made unreadable. They also wait half a second for the rest of a line
  that follows a whole sounding.
- They don't wait for any other file. So one that's half-written, or is denied for a moment, can be
  overtaken, and is then rejected as no newer.

### Where a file goes
- A file is renamed to `.replanner-held.NUMBER.NAME` just before it's judged, where NUMBER begins
  with 0 if it isn't a whole sounding. One that a crash leaves there takes its turn with the others.
- If such a file was whole when it was taken, and begins with the last accepted sounding, it goes to
  `accepted/` with no wait, whatever follows. So may a copy that's added to just as it's taken.
- If a sounding is overwritten between its plan and its move, the file is judged again for its new
  one, and the plan keeps the old one.
- A sounder that keeps one file open and rewrites it gets just one plan. The file is filed after its
  minute, and what's written to it from then on lands in the archive without being judged. Rules 11 and
  12 can't cover that, and nor can rule 11 cover a sounding that's overwritten before it's taken.
- Other hidden files, subfolders, symbolic links and other names in the drop folder are left alone.
- DATE is the UTC day that a file was moved. A name that's taken there gets `.2`, `.3` and so on, and
  one over 230 bytes is cut short, where a byte that isn't UTF-8 counts as four. Old files are never
  deleted.

### Paths and locks
- It won't start if the drop folder is missing or has another replanner, or if the plan is inside that
  folder, can't be saved or would replace a file that isn't a plan. It exits if the folder is moved
  or removed.
- A `--drop` that ends in `/.` is refused, with exit code 1.
- `accepted/` and `rejected/` have to be on the drop folder's disk, and can't be links out of it.
- The plan may be in a subfolder of the plan folder, but can't be that folder itself. A plan whose path
  the program is denied a look at counts as outside.
- A symbolic link in the plan folder or the drop folder can't lead out of it, even if it's the one that
  `--config`, `--drop` or `--plan` names. Give the real path instead.
- The lock file is made with the plan's owner and mode. If it's removed, or `--plan` comes to lead
  somewhere else, the program exits with 1 in place of its next save.
- A hard link to a plan is a different plan, since a save replaces only its own name. Two plans in one
  folder count as one if their names begin with the same 239 bytes.
