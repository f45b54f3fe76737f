# Notes

## Open questions about the spec
1. **Should the MUF be checked too?** The spec limits only how fast the critical frequencies move. So
   a sounding with good critical frequencies and a mis-scaled MUF is accepted, and sets the working
   limit until the next one.
2. **What is the working limit?** The spec doesn't say. It's taken to be 85% of the MUF, the usual
   optimum working frequency, rounded down to a kilohertz. The net can choose another percentage.
3. **What makes one hour block differ from another?** A sounding says nothing about later hours, and
   nothing is forecast. A plan has the 24 hours of the UTC day under one working limit, and they
   differ only where a channel is licensed for part of the day.
4. **Is a rate between two whole numbers rounded up or down?** Up, since the spec sets aside whatever
   has moved further than the rate permits. At 100 kHz a minute, 1,500 kHz in 15 minutes is accepted
   and 1,501 kHz isn't.
5. **What does the sounder really write?** The spec gives no format, so README.md defines one. It
   needs all three frequencies. A sounder that leaves out foE at night would need a new rule.
6. **Does the sounder reuse a file name?** If so, it destroys any sounding that this program hasn't
   taken yet, as happens while it's stopped. Rule 7 can't cover that one, so a name for each is safer.
   Nor can rules 7 and 8 cover a sounder that keeps a file open, and rewrites it after it's filed.

## Rules that must always hold
1. Every channel in a plan is on the licensed list.
2. No channel in a plan is above the working limit of the last accepted sounding.
3. Each hour gets the best channel that it may use, and the next best as its backup.
4. A sounding whose foE or foF2 has moved faster than the allowed rate is rejected. A change that
   exactly equals the limit is accepted.
5. A rejected sounding changes nothing, and never becomes the one that later soundings are compared
   with.
6. A half-written file is never taken for a sounding.
7. No sounding is lost, even by a crash or a power cut. It ends up accepted, or set aside with a
   reason.
8. A file in `accepted/` or `rejected/` is the very one that was judged, even if its name is reused.

## Other rules
- The rate uses the times inside the soundings, to the second. One limit serves both layers, and the
  reason names foF2 if both broke it.
- An hour with no usable channel, or only one, says `none`. A channel is never its own backup.
- Until a sounding is accepted, the plan file has one line that says so.
- A plan doesn't expire. If the sounder falls silent, the last plan stays, with its sounding's time.
- An exact copy of the last accepted sounding goes to `accepted/`, and changes nothing.
- A file that's incomplete or unreadable is set aside once it has been unchanged for a minute, unless
  it's known to be open for writing. Other soundings don't wait for it, except after a disk error.
- A file over 1 MiB counts as unreadable.
- A file is renamed to `.replanner-held.NUMBER.NAME` just before it's judged. One that a crash leaves
  there takes its turn with the others.
- Other hidden files, subfolders, symbolic links and other names in the drop folder are left alone.
- The folder is also listed every 10 seconds, so a network share works too.
- DATE is the UTC day that a file was moved. A name that's taken there gets `.2`, `.3` and so on, and
  one over 230 bytes is cut short. Old files are never deleted.
- It won't start if the drop folder is missing or has another replanner, or if the plan is inside that
  folder, can't be saved or would replace a file that isn't a plan. It exits if the folder is moved
  or removed.
