# Sounder Drop Folder Replanner

Watches the folder where an ionosonde writes scaled soundings, and makes a fresh frequency plan for a
radio net from each one. For every hour it picks the highest licensed channel that isn't above that
hour's limit, and the next highest as a backup, unless the net has scheduled a channel for that hour.
A sounding whose foE or foF2 has moved faster than the net allows, or whose MUF or foE is impossible,
is set aside with a reason, and changes nothing. It runs on Linux.

## Try it

    stet build
    mkdir -p tmp/drop tmp/plans
    tmp/main --config example/net.json --drop tmp/drop --plan-folder tmp/plans --plan tmp/plans/plan.txt &
    cp example/*.sounding tmp/drop
    sleep 1; cat tmp/plans/plan.txt tmp/drop/rejected/*/*.reason
    kill $!

The second of the three soundings has a scaling error. The log, on standard error, has a line for
each verdict and each plan. A plan in which some hour lacks a primary or a backup is a warning.

It stops with 0 on SIGTERM or Ctrl-C, and with 2 for a bad option or config. If it can't go on, as
when the disk is full, it says why and exits with 1. Run it under a supervisor that restarts it: a
new run takes up where the last one ended, and works through a backlog oldest first.

It can write only in the plan folder, to the plan and in the drop folder. If the plan isn't inside the
plan folder, once links are followed, it exits with 2 and writes nothing. Plans may share a folder.
Keep the config and the program itself somewhere else.

## The config
It's read at the start, and the saved plan is then made again, so restart after you edit it.

    {
      "max_rate_khz_per_minute": 100,
      "working_percent_of_muf": 85,
      "max_muf_percent_of_fof2": 500,
      "history_days": 7,
      "channels": [
        {"khz": 3815},
        {"khz": 5330.5},
        {"khz": 7195, "from_hour": 6, "to_hour": 18},
        {"khz": 3815, "from_hour": 19, "to_hour": 21, "scheduled": true}
      ]
    }

The working limit is `working_percent_of_muf` of the MUF, 85% by default, rounded down to a kilohertz.
A channel is licensed all
day unless it has hours, which are UTC and may run past midnight.

An entry with `"scheduled": true` is a published check-in, and makes its channel the primary in its
hours. It licenses the channel for those hours too, and a frequency may be listed once for its licence
and again for its schedule. `scheduled` is true or false, and false by default. The config is bad if
two scheduled entries share an hour and have different frequencies.

A sounding is rejected if its MUF is below its own foF2, or above `max_muf_percent_of_fof2` percent of
it. That's a whole number from 100 to 1000, and 500 by default. A wrong MUF inside those bounds goes
unnoticed, sets the working limit, and is remembered.

`history_days` is how many days of soundings each hour's limit goes by. It's a whole number from 0 to
14, and 7 by default. At 0, every hour has the working limit.

## The plan

    # The channels, in kHz, for a working limit of 7650 kHz
    UTC    primary   backup    limit days
    07-08     3815     none     3400    1 doubtful
    09-10     7195   5330.5     7650    0
    19-20     3815   5330.5     7650    0 scheduled
    21-22   5330.5     3815     7650    0 moved
    22-23     3815     1995     3910    1

There's a row for each hour of the UTC day. Only the last accepted sounding's own hour was measured.
**Later hours are estimates,** from the same hour on the last days, and the real MUF may be lower.

- `primary` and `backup` are the two highest channels that are licensed then and within `limit`,
  unless the row says `doubtful` or `scheduled`. Either is `none` if there are too few.
- `limit` is the hour's own limit, in kHz. It's never above the working limit.
- `days` is the number of lows behind the hour's usual MUF.
- `doubtful` alone means that no channel is within `limit`. The primary is then the lowest one that's
  licensed, and there's no backup. If even that is above the working limit, the row has no channel.
- `scheduled` means that the primary is the hour's scheduled channel. The backup is the highest other
  one that's licensed then and within `limit`, and may be above the primary.
- `scheduled doubtful` is the same, where the scheduled channel is above `limit`.
- `moved` means that **the hour's check-in isn't on its published channel,** because that's above the
  working limit, and no channel in a plan may be. The row is planned as if it weren't scheduled, so it
  may be `moved doubtful`, or have no channel at all.

A clock hour's *low* is the lowest MUF accepted in it, by the times inside the soundings. A row's
*usual MUF* is the median of its lows in the `history_days` × 24 clock hours just before the last
accepted sounding's, or the lower middle one of an even number.

The last accepted sounding's own row has the working limit, and so does a row with no lows. Any other
expects its usual MUF, and its limit is the working percentage of that, or the working limit if that's
lower. A storm lowers the whole day: if the last MUF is below its own row's usual MUF, what each row
expects is lowered in the same proportion. Each step rounds down to a kilohertz.

## A sounding
It's a file in the drop folder whose name ends in `.sounding`. The frequencies are in MHz, from 0.001
to 300, in at most three places. The last line has to end with a line break. Further lines are skipped,
unless the first word is `time`, `foE`, `foF2` or `MUF`: `MUF factor 3.1` gets the sounding rejected
for having two MUF lines, but `MUF(3000) 3.1` does no harm.

    time 2026-10-07T09:00:00Z
    foE  2.85
    foF2 6.425
    MUF  9.8

`foE none` or `foE 999.9` means that there's no foE, as is common after dark, and the plan file then
says `foE  none`. The rate of foE is checked only if this sounding and the last accepted one both have
one. The line still has to be there, and foF2 and the MUF need real values.

A sounding is rejected if its foE is above its own foF2. **Any other wrong foE after `foE none`, or a
wrong foF2 after a gap, can get in,** and then shuts out good soundings until the rate allows them.

Each file is moved to `accepted/DATE/` or `rejected/DATE/` inside the drop folder. A rejected one has
a `.reason` file beside it. A sounding is also rejected if it's malformed, is no newer than the last
accepted one, or is dated over five minutes ahead of this machine's clock. Once a sounding has set the
plan, its file goes to `accepted/`, whatever is added to it.

The sounder may use one name every time, and each file still gets its own verdict. But a sounding
that it overwrites before this program has taken it is gone, so use a new name for each if you can.

A file that its writer has open is left until it's closed, or for about a minute once it has a whole
sounding, however many lines follow, and counting any time that it waits behind others. That a file is
open can't always be seen, as on a network share, so the safe way is to write each file under another
name, and then rename it to a name that's new.

A sounding that comes after a newer one was accepted is rejected, so stop the program while you copy
in a backlog.

The plan file begins with the last accepted sounding, ends with the lows that 14 days need, and is all
that the program remembers. Emptying `accepted/` forgets nothing. If the lows can't be read, the
program says so, exits with 1 and leaves the file alone. The very first sounding has nothing to be
compared with, and is trusted if its MUF and foE are in bounds. If a wrong one got in, stop the program,
remove the plan file and start it again, which forgets everything.

Only one replanner can have a plan file. A second exits with 1, even if it names the plan by another
path or a symbolic link. The lock is on an empty file beside the plan, `.replanner-lock.NAME`. It ends
with the program, even after a kill, so leave that file where it is.

## What's proved
About every plan that's saved:
- It has only channels that are licensed for their hour, and no channel or limit above the working
  limit. Each hour has the `limit` and `days` that "The plan" describes.
- An hour is marked `scheduled` exactly when it has a scheduled channel within the working limit. That
  channel is then its primary, and is `doubtful` exactly when it's above the hour's limit. Its backup
  is the highest other channel within the hour's limit, if there is one.
- An hour is marked `moved` exactly when it has a scheduled channel that isn't its primary. So every
  hour with a check-in has one of the two marks, and no other hour has either.
- An hour that isn't `scheduled` has the highest channel within its limit, and the next highest, if
  any, as its backup. If none is within its limit, it has its lowest channel, marked `doubtful`, where
  the working limit allows. It has that mark in no other case.
- A backup is never its hour's primary.
- An hour has a primary if any of its channels is within the working limit, whatever the schedule and
  `history_days` are.
- The plan is for the sounding that has just been accepted or, at the start, for the one in the plan
  file. Its lows are those from the plan file, updated with each MUF accepted since, and kept for 14
  days.

About soundings:
- A sounding is accepted exactly when its MUF is within the config's bounds, any foE is no higher than
  its foF2, it's at most five minutes ahead of the clock, and it's either the first or can follow the
  last accepted one. To follow, it has to be newer, with its foF2 within the config's rate, and its foE
  too if both have one. A value that equals a limit is within it.
- Each is compared with the last accepted one. A rejected sounding or a copy never takes that place,
  changes no lows, and gets no plan.
- Every accepted sounding gets its plan saved, unless the program fails first.

About files:
- What's judged is what was read from a file after it was renamed to a private, hidden name.
- A file goes to `accepted/` only if its sounding was accepted and its plan saved, it's a copy of the
  last accepted one, or it had been taken and begins with the saved plan's sounding. It goes to
  `rejected/` only if its sounding was rejected or couldn't be read, and only after a reason has been
  saved. Either way, it's logged first.
- A file that's recognized as the one behind the saved plan never goes to `rejected/`. Recognizing it,
  by its hidden name and its first lines, is only tested.
- Any other file that seems unfinished, or is known to be open for writing, has to wait before it's
  taken. One that's both isn't taken at all. How long it waits is only tested.
- Once a sounding's turn has come, the files that were found with it and come after it wait until it
  has been filed.
- No plan is saved, and no file is taken, before the plan has been locked.

The proofs are about one run. They begin with the config and the soundings as they were parsed, and end
where the program asks to save, move, lock or log something. If the log can't be written, as when its
disk is full, the program carries on without it.

Checked as it runs: the ranges in the config and in each sounding, that no hour is scheduled on two
frequencies, that the plan is inside the plan folder, that each write is in a place that package.stet
lists, that the plan's lock file is still in place before each save, and that a file still reads as it
did when it was listed, both before it's renamed and before it's filed. An accepted one only has to
begin with the same sounding.

Only tested: reading soundings and the config, the text of the plan file and reading it back after a
restart, where a move puts a file, that every waiting file is found and gets its turn, that the oldest
comes first, telling that a file is half-written or open, the reasons, and what the log says. So are
the rules that no sounding is lost, that a file which has set the plan ends in `accepted/`, that
restarts and kills make no difference to a plan, and that the lock keeps a second replanner out.
Simulations try disk errors, and put a kill, a power cut, a signal, a withdrawal, added text, new
soundings, a reused name or a second replanner before each file operation. The scripts in test/ run the
built program, and race it with a sounder that uses one name and with one that sends in bursts.
slow/open_files.py, which you run by hand, gives it open and growing files in real time.

NOTES.md has the rules that must always hold, and the smaller ones that this page leaves out.
