# Notes

## Open questions about the spec
None.

## Rules that must always hold
1. Every channel in a plan is on the licensed list.
2. No row's limit or channel is above the working limit of the last accepted sounding.
3. Unless rule 17 applies, each hour gets the best licensed channel within its row's limit, and the
   next best as its backup. If there's none, it gets its lowest licensed channel, marked `doubtful`,
   where rule 2 allows.
4. A sounding whose foE or foF2 has moved faster than the allowed rate is rejected. A change that
   exactly equals the limit is accepted. A missing foE never lets a foF2 that moved too fast through.
5. A rejected sounding changes nothing, and never becomes the one that later soundings are compared
   with.
6. A file that's cut off before it's judged, or lacks one of its four lines, is never taken for a
   sounding. Nor is one that's known to be open for writing, until its sounding has stayed the same
   for a minute.
7. No sounding is lost, even by a crash or a power cut. It ends up accepted, or set aside with a
   reason.
8. A file in `accepted/` or `rejected/` is the very one that was judged, even if its name is reused.
9. Soundings that are written one at a time, oldest first, are judged in that order.
10. Every verdict is logged before its file is moved.
11. No sounding is accepted with a MUF outside the net's bounds, or a foE above its own foF2.
12. Only one running replanner writes a plan file.
13. History never leaves an hour without a primary if it would have one with `history_days` at 0.
14. A plan depends only on the config and the accepted soundings. Rejected soundings, copies, restarts
    and kills make no difference to it.
15. A plan file whose remembered part can't be read is left alone.
16. The program writes only in the plan folder, to the plan and in the drop folder.
17. A scheduled channel is the primary in its hours, marked `scheduled`, where rule 2 allows. It's also
    `doubtful` if it's above the row's limit. The backup is the highest other licensed channel within
    the row's limit.
18. No hour is scheduled on two frequencies. A config that does so is refused.
19. A schedule makes no difference to a row outside its hours.
20. A row's backup is never its primary, however often that frequency is listed.
21. A file whose sounding has set a plan goes to `accepted/`, whatever is added to it afterwards, and
    even if the program is killed in between.
22. Every hour with a scheduled channel says either `scheduled` or `moved`, and no other hour says
    either.

## Other rules
- The working limit is rounded down to a kilohertz, and a rate is rounded up. At 100 kHz a minute,
  1,500 kHz in 15 minutes is accepted and 1,501 kHz isn't.
- The plan file keeps the lows of the last accepted sounding's hour and of the 336 hours before it,
  whatever `history_days` is. A plan file from before they were kept has only its own sounding's MUF.
- The remembered part can't be read if it's missing or cut short, has a line that isn't a low, is out
  of order, or doesn't fit the file's sounding. A line that was deleted from the middle, or a MUF
  that was changed to another, goes unnoticed.
- The log joins neighboring hours that have the same channels, whatever their limits, and doesn't say
  which are scheduled, moved or doubtful. Its `limit_khz` is the working limit.
- A plan stays until it's replaced. Nothing warns of a sounder that has fallen silent.
- Rule 7 can't cover a sounding that's overwritten before it's taken. Nor can rules 7 and 8 cover a
  sounder that keeps a file open, and rewrites it after it's filed.
- A file with all four lines is taken unless it's known to be open. Linux only tells that on a local
  disk, to the file's owner or root. If a script reopens the file for each line, any further lines are
  set aside as a second file.
- The rate uses the times inside the soundings, to the second. One limit serves both layers, and the
  reason names foF2 if both broke it.
- Of several reasons to reject a sounding, the first is given: its time, its rates, its MUF, and then
  a foE above its foF2.
- The bounds on the MUF and on foE are for new soundings. Those in the plan file stay, whatever they
  are, and a copy of the last one still goes to `accepted/`.
- `999.90` and `999.900` mean no foE too, and `None` is malformed. The log has no `foE_khz` for a
  sounding with no foE.
- An hour with no usable channel, or only one, says `none`.
- Until a sounding is accepted, the plan file has one line that says so.
- An exact copy of the last accepted sounding goes to `accepted/`, and changes nothing.
- A file that's incomplete or unreadable is set aside once it has been unchanged for a minute, unless
  it's known to be open for writing. Other soundings don't wait out that minute, except after a disk
  error.
- Later soundings do wait for a whole one that's open, or whose sounding changes before it's filed.
- An open file's minute begins when its sounding is first seen, even if it's behind others. A restart
  begins it again, and further lines don't. It isn't taken while it ends in half a line.
- Others wait half a second for the rest of a line that follows a whole sounding. After that the file
  counts as incomplete, and a later sounding may overtake it.
- A file that's judged again, after a crash or a change, is logged again.
- A file over 1 MiB counts as unreadable.
- A file is renamed to `.replanner-held.NUMBER.NAME` just before it's judged, where NUMBER begins
  with 0 if it has no sounding. One that a crash leaves there takes its turn with the others.
- If such a file was whole when it was taken, and begins with the last accepted sounding, it goes to
  `accepted/` with no wait, whatever follows. So may a copy that's added to just as it's taken.
- Rule 21 is about what's added. If the sounding itself is overwritten before the file is moved, the
  file is judged again for its new one, and the plan keeps the old one.
- Other hidden files, subfolders, symbolic links and other names in the drop folder are left alone.
- The folder is also listed every 10 seconds, so a network share works too.
- DATE is the UTC day that a file was moved. A name that's taken there gets `.2`, `.3` and so on, and
  one over 230 bytes is cut short, where a byte that isn't UTF-8 counts as four. Old files are never
  deleted.
- `accepted/` and `rejected/` have to be on the drop folder's disk, and can't be links out of it.
- It won't start if the drop folder is missing or has another replanner, or if the plan is inside that
  folder, can't be saved or would replace a file that isn't a plan. It exits if the folder is moved
  or removed.
- The plan may be in a subfolder of the plan folder, but can't be that folder itself. A plan whose path
  the program is denied a look at counts as outside.
- A symbolic link in the plan folder or the drop folder can't lead out of it, even if it's the one that
  `--config`, `--drop` or `--plan` names. Give the real path instead.
- The lock file is made with the plan's owner and mode. If it's removed, or `--plan` comes to lead
  somewhere else, the program exits with 1 in place of its next save.
- A hard link to a plan is a different plan, since a save replaces only its own name. Two plans in one
  folder count as one if their names begin with the same 239 bytes.
