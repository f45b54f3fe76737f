# Notes

## Open questions about the spec
1. **Should the MUF be checked too?** The spec limits only how fast the critical frequencies move. So
   a sounding with good critical frequencies and a mis-scaled MUF is accepted, and sets the working
   limit until the next one.
2. **What is the working limit?** The spec doesn't say. It's taken to be 85% of the MUF, the usual
   optimum working frequency, rounded down to a kilohertz. The net can choose another percentage.
3. **What makes one hour block differ from another?** A sounding says nothing about later hours, and
   nothing is forecast. A plan has the 24 hours of the UTC day under one working limit, and they
   differ only where a channel is licensed for part of the day.
4. **Is a rate between two whole numbers rounded up or down?** Up, since the spec sets aside whatever
   has moved further than the rate permits. At 100 kHz a minute, 1,500 kHz in 15 minutes is accepted
   and 1,501 kHz isn't.
5. **What does the sounder really write?** The spec gives no format, so README.md defines one. It
   needs all three frequencies. A sounder that leaves out foE at night would need a new rule.

## Rules that must always hold
1. Every channel in a plan is on the licensed list.
2. No channel in a plan is above the working limit of the last accepted sounding.
3. Each hour gets the best channel that it may use, and the next best as its backup.
4. A sounding whose foE or foF2 has moved faster than the allowed rate is rejected. A change that
   exactly equals the limit is accepted.
5. A rejected sounding changes nothing, and never becomes the one that later soundings are compared
   with.
6. A half-written file is never taken for a sounding.
7. No sounding is lost, even by a crash or a power cut. It ends up accepted, or set aside with a
   reason.
