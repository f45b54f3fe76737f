# Sounder Drop Folder Replanner

Watches the folder where an ionosonde writes scaled soundings, and makes a fresh frequency plan for a
radio net from each one. For every hour it picks the highest licensed channel that isn't above the
working limit, and the next highest as a backup. A sounding whose foE or foF2 has moved faster than
the net allows is set aside with a reason, and changes nothing. It runs on Linux.

## Try it

    stet build
    mkdir -p tmp/drop
    tmp/main --config example/net.json --drop tmp/drop --plan tmp/plan.txt &
    cp example/*.sounding tmp/drop
    sleep 1; cat tmp/plan.txt tmp/drop/rejected/*/*.reason
    kill $!

The second of the three soundings has a scaling error. The log, on standard error, has a line for
each verdict and each plan. A plan in which some hour lacks a primary or a backup is a warning.

It stops with 0 on SIGTERM or Ctrl-C, and with 2 for a bad option or config. If it can't go on, as
when the disk is full, it says why and exits with 1. Run it under a supervisor that restarts it: a
new run takes up where the last one ended, and works through a backlog oldest first.

## The config
It's read at the start, and the saved plan is then made again, so restart after you edit it.

    {
      "max_rate_khz_per_minute": 100,
      "working_percent_of_muf": 85,
      "channels": [{"khz": 5330.5}, {"khz": 7195, "from_hour": 6, "to_hour": 18}]
    }

The working limit is that percentage of the MUF, and 85 is the default. A channel is licensed all
day unless it has hours, which are UTC and may run past midnight.

## A sounding
It's a file in the drop folder whose name ends in `.sounding`. The frequencies are in MHz, from 0.001
to 300, in at most three places. Other lines are skipped, and the last line has to end with a line
break.

    time 2026-10-07T09:00:00Z
    foE  2.85
    foF2 6.425
    MUF  9.8

Each file is moved to `accepted/DATE/` or `rejected/DATE/` inside the drop folder. A rejected one has
a `.reason` file beside it. A sounding is also rejected if it's malformed, is no newer than the last
accepted one, or is dated over five minutes ahead of this machine's clock.

The sounder may use one name every time, and each file still gets its own verdict. But a sounding
that it overwrites before this program has taken it is gone, so use a new name for each if you can.

The plan file begins with the last accepted sounding, and is all that the program remembers. The very
first sounding has nothing to be compared with. If a wrong one got in, stop the program, remove the
plan file and start it again.

## What's proved
- Every plan that's handed over to be saved has only channels that are licensed for their hour, and
  none above the working limit of its sounding. Each hour has the best two, as far as there are any.
- A sounding is accepted exactly when it's at most five minutes ahead of the clock and, unless it's
  the first, is newer than the last accepted one and has both critical frequencies within the rate.
  A change that equals the limit is within it.
- An accepted sounding becomes the basis of the plan and of the next comparison. One that's judged
  and not accepted changes neither, and no plan is saved for it.
- A newly accepted sounding is moved to `accepted/` only after its plan has been saved.

Only tested: reading soundings and the config, setting malformed files aside, the text of the plan
file and reading it back after a restart, watching, the order of a backlog, half-written files, the
reasons and the log. Recovery is tested with simulated kills, power cuts and disk errors. The scripts
in test/ run the built program.

NOTES.md has the open questions about the spec, and the smaller rules.
