# Notes

## Open questions about the spec
1. **If notice 3 replaces 2, and 2 had replaced 1, does 1 come back?** Here it doesn't: a
   correction of a correction shouldn't revive the first mistake. So the `Replaces` line of a
   replaced notice still counts, and nothing else in it does.
2. **Does a later change of time zone cancel an earlier holiday on the same date?** Here it
   doesn't. Hours and zones are settled apart, and the later notice wins within each.
3. **Where does the weekly schedule come from, and what does a notice look like?** The spec doesn't
   say. The desk keeps the schedules in a file, and a notice is a set of labeled lines or CSV rows.
   Prose isn't interpreted.
4. **Is "later-issued" the serial or the mail's date?** Here it's the higher serial, since mail is
   delayed, resent and forwarded.

## Rules that must always hold
1. Every session opens before it closes, and no two sessions of an exchange overlap.
2. A notice that has been replaced never affects any answer.
3. An answer doesn't depend on the order in which the notices were read.
4. An early close never makes a session longer than that day's regular session.
5. When two notices touch the same date, the later-issued one wins.
6. Nothing is guessed. If an answer rests on notices that disagree, or on one that can't be read,
   it's "unknown".
7. Sessions follow the local wall clock, and one that starts in a skipped hour is reported.
