# Sounder Drop Folder Replanner

This Linux program keeps a radio net's frequency plan up to date. A nearby ionosonde, or *sounder*,
measures the ionosphere and writes each result, a *sounding*, as a file in a folder. The program
watches that folder, and makes a fresh plan from each sounding. The plan gives every hour of the day a
primary channel and a backup, from those that the net is licensed for.

A sounding has three frequencies. *foE* and *foF2* are the critical frequencies of the E and F2 layers,
and the *MUF* is the maximum usable frequency. The *working limit* is a share of the latest MUF, 85% by
default, and no channel in a plan is above it. Sounders make mistakes, so a sounding that's impossible,
or that has moved faster than the net allows, is set aside with a reason and changes nothing.

## Try it
Run these commands from the top of the project. They start the program, give it three soundings, print
the plan and stop it. To run them again, first remove tmp/drop and tmp/plans.

    stet build
    mkdir -p tmp/drop tmp/plans
    tmp/main --config example/net.json --drop tmp/drop --plan-folder tmp/plans --plan tmp/plans/plan.txt &
    cp example/*.sounding tmp/drop
    sleep 1; cat tmp/plans/plan.txt tmp/drop/rejected/*/*.reason
    kill $!

The first and third soundings are accepted, and give this plan. Rows are left out here at each `...`.

    # The last accepted sounding, in MHz
    time 2026-10-07T09:30:00Z
    foE  2.950
    foF2 6.700
    MUF  10.200

    # The channels, in kHz, for a working limit of 8670 kHz
    UTC    primary   backup    limit days
    00-01   5330.5     3815     8670    0
    ...
    09-10     7195   5330.5     8670    0
    ...
    23-24   5330.5     3815     8670    0

    # The lowest MUF of each clock hour, in MHz
    2026-10-07T09:00:00Z 9.800

The second sounding has a scaling error, so it's rejected with this reason:

    its foF2 moved from 6425 to 12900 kHz in 900s, which is 432 kHz/min, and the limit is 100

The log, on standard error, has a line for each verdict and each plan. A plan in which some hour lacks
a primary or a backup is logged as a warning.

## The config
The example above uses this config, which is in example/net.json.

    {
      "max_rate_khz_per_minute": 100,
      "working_percent_of_muf": 85,
      "channels": [
        {"khz": 1995, "from_hour": 18, "to_hour": 6},
        {"khz": 3815},
        {"khz": 5330.5},
        {"khz": 7195, "from_hour": 6, "to_hour": 18},
        {"khz": 10200}
      ]
    }

- `channels` lists the licensed channels. Each is licensed all day unless it has hours, which are UTC
  and may run past midnight.
- `max_rate_khz_per_minute` is how fast foE and foF2 may move from the last accepted sounding.
- `working_percent_of_muf` is the working limit's share of the MUF, and is 85 by default. The limit is
  rounded down to a kilohertz.
- `max_muf_percent_of_fof2` is the highest MUF that's believed, as a percentage of the same sounding's
  foF2. It's a whole number from 100 to 1000, and 500 by default.
- `history_days` is how many days of soundings each hour's limit goes by. It's a whole number from 0 to
  14, and 7 by default. At 0, every hour has the working limit.

A *check-in* is a time when the net has announced that it will be on a certain channel. To schedule
one, add an entry like this to `channels`:

    {"khz": 5330.5, "from_hour": 22, "to_hour": 23, "scheduled": true}

That makes the channel the primary in those hours, and licenses it for them too. A frequency may be
listed once for its licence and again for its schedule. `scheduled` is true or false, and false by
default. The config is refused if two scheduled entries share an hour and have different frequencies.

The config is read at the start, and the saved plan is then made again, so restart after you edit it.

## The plan
The plan has a row for each hour of the UTC day. Only the last accepted sounding's own hour was
measured. **The other hours are estimates,** from the same hour on earlier days, and the real MUF may be
lower.

### Each hour's limit
A clock hour's *low* is the lowest MUF that was accepted in it, by the times inside the soundings. A
row's *usual MUF* is the median of its lows in the `history_days` × 24 clock hours just before the last
accepted sounding's hour. Of an even number of lows, it's the lower middle one.

The last accepted sounding's own row has the working limit, and so does a row with no lows. Any other
row expects its usual MUF, and its limit is the working percentage of that, or the working limit if
that's lower. A storm lowers the whole day: if the last MUF is below its own row's usual MUF, what each
row expects is lowered in the same proportion. Each step rounds down to a kilohertz.

For example, say that yesterday's MUF was 12 MHz at 09:00 and 7 MHz at 22:00, and that today's is 9 MHz
at 09:00. Row 22-23 then expects 9/12 of 7000 kHz, which is 5250 kHz, and its limit is 4462 kHz.

### Reading a row
- `limit` is the hour's own limit, in kHz. It's never above the working limit.
- `days` is the number of lows behind the hour's usual MUF.
- `primary` and `backup` are the two highest channels that are licensed then and within `limit`, unless
  the row says `doubtful` or `scheduled`. Either is `none` if there are too few.
- `doubtful` alone means that no channel is within `limit`. The primary is then the lowest one that's
  licensed, and there's no backup. If even that is above the working limit, the row has no channel.
- `scheduled` means that the primary is the hour's scheduled channel. The backup is the highest other
  one that's licensed then and within `limit`, and may be above the primary.
- `scheduled doubtful` is the same, where the scheduled channel is above `limit`.
- `moved` means that **the hour's check-in isn't on its published channel,** because that's above the
  working limit, and no channel in a plan may be. The row is planned as if it weren't scheduled, so it
  may be `moved doubtful`, or have no channel at all.

## Soundings
A sounding is a file in the drop folder whose name ends in `.sounding`. It has these four lines, with
the frequencies in MHz, from 0.001 to 300, in at most three decimal places.

    time 2026-10-07T09:00:00Z
    foE  2.85
    foF2 6.425
    MUF  9.8

The last line has to end with a line break. Further lines are skipped, unless the first word is `time`,
`foE`, `foF2` or `MUF`. So `MUF factor 3.1` gets the sounding rejected for having two MUF lines, but
`MUF(3000) 3.1` does no harm.

`foE none` or `foE 999.9` means that there's no foE, as is common after dark, and the plan file then
says `foE  none`. The line still has to be there, and foF2 and the MUF need real values.

### Which are rejected
A sounding is rejected if any of these is true:
- It's malformed.
- It's dated over five minutes ahead of this machine's clock, or is no newer than the last accepted one.
- Its foF2 has moved faster than the config allows, or its foE has, where this sounding and the last
  accepted one both have a foE.
- Its MUF is below its own foF2, or above `max_muf_percent_of_fof2` percent of it.
- Its foE is above its own foF2.

Each file is moved to `accepted/DATE/` or `rejected/DATE/` inside the drop folder, and a rejected one
has a `.reason` file beside it.

**Some wrong soundings can get in.** A wrong MUF that's inside its bounds sets the working limit, and
is remembered. The very first sounding has nothing to be compared with. A wrong foE after `foE none`, or
a wrong foF2 after a gap, can pass too, and then shuts out good soundings until the rate allows them.
If a wrong one got in, stop the program, remove the plan file and start it again, which forgets
everything.

### How the sounder should write them
The safe way is to write each file under another name, and then rename it to a name that's new. The
sounder may use one name every time, and each file still gets its own verdict, but a sounding that it
overwrites before this program has taken it is gone.

A file that its writer has open is left until it's closed, or for about a minute once it has a whole
sounding, however many lines follow. The program can't always see that a file is open, as on a network
share.

A sounding that comes after a newer one was accepted is rejected, so stop the program while you copy in
a backlog.

## Keeping it running
The program exits with 0 on SIGTERM or Ctrl-C, and with 2 for a bad option or config. If it can't go
on, as when the disk is full, it says why and exits with 1. Run it under a supervisor that restarts it.
A new run takes up where the last one ended, and works through a backlog oldest first.

### What it remembers
The plan file is all that the program remembers. It begins with the last accepted sounding, and ends
with the lows that 14 days need, so emptying `accepted/` forgets nothing. If the lows can't be read, the
program says so, exits with 1 and leaves the file alone.

### Where it writes
The program can write only in the plan folder, to the plan and in the drop folder, so keep the config
and the program itself somewhere else. If the plan isn't inside the plan folder, once links are
followed, it exits with 2 and writes nothing. Plans may share a folder.

### The lock
Only one replanner can have a plan file. A second exits with 1, even if it names the plan by another
path or a symbolic link. The lock is on an empty file beside the plan, `.replanner-lock.NAME`. It ends
with the program, even after a kill, so leave that file where it is.

## What's proved
`stet prove` shows that these hold for every input. The proofs are about one run. They begin with the
config and the soundings as they were parsed, and end where the program asks to save, move, lock or log
something. If the log can't be written, as when its disk is full, the program carries on without it.

### About every plan that's saved
- It has only channels that are licensed for their hour, and no channel or limit above the working
  limit. Each hour has the `limit` and `days` that "The plan" describes.
- An hour is marked `scheduled` exactly when it has a scheduled channel within the working limit. That
  channel is then its primary, and is `doubtful` exactly when it's above the hour's limit. Its backup
  is the highest other channel within the hour's limit, if there is one.
- An hour is marked `moved` exactly when it has a scheduled channel that isn't its primary. So every
  hour with a check-in has one of the two marks, and no other hour has either.
- An hour that isn't `scheduled` has the highest channel within its limit, and the next highest, if
  any, as its backup. If none is within its limit, it has its lowest channel, marked `doubtful`, where
  the working limit allows. It has that mark in no other case.
- A backup is never its hour's primary.
- An hour has a primary exactly when one of its channels is within the working limit, whatever the
  schedule and `history_days` are.
- The plan is for the sounding that has just been accepted or, at the start, for the one in the plan
  file. Its lows are those from the plan file, updated with each MUF accepted since, and kept for 14
  days.

### About soundings
- A new sounding is accepted exactly when its MUF is within the config's bounds, any foE is no higher
  than its foF2, it's at most five minutes ahead of the clock, and it's either the first or can follow
  the last accepted one. To follow, it has to be newer, with its foF2 within the config's rate, and its
  foE too if both have one. A value that equals a limit is within it.
- Each is compared with the last accepted one. A rejected sounding or a copy never takes that place,
  changes no lows, and gets no plan.
- Every accepted sounding gets its plan saved, unless the program fails first.

### About files
- What's judged is what was read from a file after it was *taken*, which means renamed to a private,
  hidden name.
- A file goes to `accepted/` only if its sounding was accepted and its plan saved, it's a copy of the
  last accepted one, or it had been taken and begins with the saved plan's sounding. It goes to
  `rejected/` only if its sounding was rejected or couldn't be read, and only after a reason has been
  saved. Either way, it's logged first.
- A file that's recognized as the one behind the saved plan never goes to `rejected/`. Recognizing it,
  by its hidden name and its first lines, is only tested.
- Any other file that seems unfinished, or is known to be open for writing, has to wait before it's
  taken. One that's both isn't taken at all. That the wait comes to a minute is only tested.
- A whole sounding's wait only counts time that was noted for the same sounding under the same name or,
  once it has been taken, in the same file on the disk.
- Once a sounding's turn has come, the files that were found with it and come after it wait until it
  has been filed.
- No plan is saved, and no file is taken, before the plan has been locked.

## What's checked as it runs
- The numbers in the config and in each sounding are in range, and no hour is scheduled on two
  frequencies.
- The plan is inside the plan folder, and each write is in a place that package.stet lists.
- The plan's lock file is still in place before each save.
- A file still reads as it did when it was listed, both before it's taken and before it's filed. An
  accepted one only has to begin with the same sounding.

## What's only tested
- **Reading and writing text.** Tests cover reading soundings and the config, the text of the plan file
  and reading it back after a restart, the reasons, and what the log says.
- **Finding files.** Tests show that every waiting file is found and gets its turn, that the oldest
  comes first, and that a half-written or open file is recognized and waited for.
- **Filing them.** Tests show where a move puts a file, that no sounding is lost, and that a file which
  has set the plan ends in `accepted/`.
- **Restarts and rivals.** Tests show that restarts and kills make no difference to a plan, and that
  the lock keeps a second replanner out.

`stet test --scripts` runs the tests. Those in src/end_to_end/ run the whole program on a simulated
machine, and compare it with a plain model. They try disk errors, and put a kill, a power cut, a signal,
a withdrawal, added text, new soundings, a reused name or a second replanner before each file operation.
The scripts in test/ run the built program, and race it with a sounder that uses one name and with one
that sends in bursts. slow/open_files.py, which you run by hand, gives it open and growing files in real
time.

NOTES.md has the rules that must always hold, and the smaller ones that this page leaves out.
