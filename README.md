# intervals

This command is for a runner who did a speed session and forgot to press the lap button. It finds the intervals in the recording, lines them up with the planned workout, and reports the pace of each repeat and any that were skipped.

## Checking a run against a plan
Export the run from your watch or phone as TCX, GPX or CSV, and write the workout in a text file. This one is example/plan.txt:

```
# Tuesday on the track
6 x 400m at 3:45 recovery 90s
```

Then build the command, and give it the run and the plan. Building needs Stet, Python 3.11 or later and a C compiler. If you move the program, keep the folder tmp/main.foreign beside it.

    stet build
    tmp/main example/run.csv example/plan.txt

```
Run: 5,337 m in 29:09, with 1 pause

Division       Stretches  Unsteadiness  Penalties     Score
old (halving)         12       86.2897   100.0000  186.2897
new (optimal)         12       79.2563   100.0000  179.2563
Lower is better, and each extra stretch costs 10. The new division scores better by 7.0334.
Only the old division splits at 9:12, 15:19.
Only the new division splits at 9:17, 15:15.

 From     To  Time  Distance     Pace  Workout
 0:00   7:00  7:00   1,261 m  5:33/km  warm-up
 7:00   7:45  0:45       0 m   paused  warm-up
 7:45   7:48  0:03       6 m  8:12/km  warm-up
 7:48   9:17  1:29     398 m  3:44/km  repeat 1
 9:17  10:45  1:28     199 m  7:23/km  recovery 1
10:45  12:11  1:26     385 m  3:44/km  repeat 2
12:11  13:44  1:33     236 m  6:34/km  recovery 2
13:44  15:15  1:31     399 m  3:48/km  repeat 3
15:15  19:43  4:28     618 m  7:14/km  recovery 3
19:43  21:17  1:34     399 m  3:56/km  repeat 5
21:17  22:49  1:32     225 m  6:50/km  recovery 5
22:49  24:20  1:31     409 m  3:42/km  repeat 6
24:20  29:09  4:49     804 m  6:00/km  cool-down

Repeat        Planned     Time  Distance     Pace  Off by  Recovery  Taken
     1  400 m at 3:45     1:29     398 m  3:44/km    -1 s      1:30  1:28, 199 m
     2  400 m at 3:45     1:26     385 m  3:44/km    -1 s      1:30  1:33, 236 m
     3  400 m at 3:45     1:31     399 m  3:48/km    +3 s      1:30  4:28, 618 m
     4  400 m at 3:45  skipped
     5  400 m at 3:45     1:34     399 m  3:56/km   +11 s      1:30  1:32, 225 m
     6  400 m at 3:45     1:31     409 m  3:42/km    -3 s      1:30  -
Ran 5 of 6 repeats. Skipped: 4.
```

### Reading the report
**The last table is the answer.** It has a row for each planned repeat. "Off by" is how many seconds per kilometer slower (+) or faster (-) than the target you ran, and "Taken" is the recovery that you took. This runner jogged through repeat 4.

The middle table is the whole run, divided into stretches and pauses. A **stretch** is some running at a steady pace. A **pause** is a gap of 10 seconds or more between two readings, or a stop that the watch marked. Standing still with the watch running is a stretch like any other.

The first table compares two ways to divide the run. The old division comes from the runner's Python module, which keeps splitting the run at the best single point. The new one, which the report uses, chooses all the boundaries together. A division's score adds up how unsteady its stretches are, plus a **penalty** for each split in the running, so that a wobble in pace isn't worth a stretch of its own.

### Writing the plan
Each line has a length and a target pace per kilometer, and may have a count and a recovery. Leave out the warm-up and the cool-down. If you give no plan, the command just divides the run.

    # Lengths look like 400m, 1.2km, 1mi, 90s, 3min or 2:30.
    6 x 400m at 3:45 recovery 90s
    2 x 5min at 4:15 recovery 200m
    1km at 4:00

### What counts as a repeat
The **slack** is how much slower than its target pace a repeat may be, which is 15% unless you change it. One stretch, or several in a row, can be credited as a repeat by these rules:

- Their length is within a quarter of the plan's, or within 5 seconds or 25 meters if that's more.
- The first and the last are no slower than the slack allows.
- A stretch at twice the target speed or more is taken for a **jump** in the GPS position. It can't begin or end the repeat, and the whole repeat has to average less than that speed.
- Pauses and jumps are left out of the repeat's time, distance and pace. But a jump counts in full if it comes straight after a stretch that's too slow for the slack, since that's taken for the watch catching up after a stall.
- At most a quarter of the elapsed time is too slow or left out.
- If a recovery was planned between one credited repeat and the next, there's a pause between them, or a stretch that's slower than the earlier one's last.

The command credits as many repeats as these rules allow, and prefers the running that fits their lengths and paces best. Among equal repeats, the last are called skipped, unless an overlong recovery shows where the skip was. A recovery is overlong if it's more than one and a half times the plan's, or your own shortest if none was planned. Fast running that earns no credit is called an extra effort.

## Options
| Option | Default | Meaning |
|-|-|-|
| `--slack PERCENT` | 15 | How much slower than its target pace a repeat may be, from 0 to 100. |
| `--pause SECONDS` | 10 | The shortest gap between readings that's a pause, from 2 to 3600. |
| `--penalty POINTS` | 10, 5 or 2 | What each extra stretch adds to the score, from 0 to 1000000. Lower it to find gentler changes of pace, or raise it for a noisy recording. |
| `--shortest SECONDS` | 1 | The new division avoids stretches that are shorter than this, from 1 to 3600. |

If you type no penalty, it's 10 without a plan. With a plan, it's whichever of 10, 5 and 2 credits the most repeats, and a tie goes to the highest. The report has one more line if the penalty was lowered.

`--shortest 10` gets rid of rows of a few seconds, without losing gentle repeats as a higher penalty would. Boundaries may move, and a short stretch may grow rather than vanish. The command goes without the option, and says so, if it would make a repeat count a jump that's otherwise left out.

## The run's file
A file whose name ends in `.tcx` or `.gpx`, in capitals or not, is read as an export. Any other is read as a CSV with the columns `time` and `distance`. Its times are seconds, or timestamps such as `2027-01-07T18:30:00Z`, and its distances are the meters covered so far.

A stop that an export marks is a pause, however short it is. A point is left out if it lacks a value, or is in the same second as the last reading. This export has one of each:

    tmp/main example/stride.tcx

```
Run: 230 m in 1:16, with 1 pause
Left out 1 of 17 points.

Division       Stretches  Unsteadiness  Penalties    Score
old (halving)          3        0.2150    10.0000  10.2150
new (optimal)          3        0.2150    10.0000  10.2150
Lower is better, and each extra stretch costs 10. The divisions are the same.

From    To  Time  Distance     Pace
0:00  0:30  0:30      84 m  5:56/km
0:30  0:36  0:06       2 m   paused
0:36  1:01  0:25     111 m  3:46/km
1:01  1:16  0:15      33 m  7:30/km
```

## Limits
The command has only been tried on simulated sessions, and never on one from a real watch.

### A repeat that you ran can be missed
- A slow start loses a repeat, as a fade does, whatever it averages, unless the rest of it is long enough. 250 m at 3:35 and then 150 m at 4:25 isn't 400 m at 3:45 until you raise `--slack`.
- A long loss of signal is a pause, so it can lose a repeat too. 400 m at 4:10 with no readings for 30 seconds in the middle is called skipped, unless you give `--pause 31`.
- Readings every 10 seconds make the whole run pauses, so they need `--pause 11` or more.
- Noise can hide a gentle repeat. Even in a clean recording, a very short one, such as 10 seconds at 4:40 between jogs at 6:00, needs a penalty below 2.
- The plan never splits a stretch, so equal repeats that you ran at one pace with no recovery are called skipped.
- A repeat or a recovery that's shorter than `--shortest` may be missed. The option can also merge a jump into a longer stretch, and make all of that stretch a jump.

### The wrong running can be credited
- When several choices fit, what's credited is a guess. A recovery that's much shorter than a skipped repeat may not show the skip. With `4 x 2km at 4:10 recovery 60s`, one of three minutes doesn't.
- An overlong recovery counts against the repeats on either side of it, even when nothing is skipped, so other running may be credited instead. Against `2 x 10min at 4:54 recovery 2min`, a recovery of over 3:00 can get a 10-minute warm-up at 5:33 credited.
- A low penalty can take noise for a gentle repeat that you jogged through. If the penalty was lowered, `--penalty 10` shows the more cautious report.
- Any pause or slower stretch passes for a recovery, even a GPS stall of two seconds, or noise that's slower by a hair. So one effort can earn two repeats.
- Recoveries that are within the slack may be credited as repeats, if the recording is noisy, the plan has no recovery, or they fit better than your repeats do. Lower `--slack` until it leaves them out.
- A penalty near 0 makes very short stretches. If your recoveries were within the slack, or none were planned, your fast running may then be shared among more repeats than you ran.

### The rows can mislead
- Paces from a GPX are rougher than the watch's own, since every wobble of the GPS counts as distance. Give the TCX if you have both. All of a GPX's tracks are one run, even if they're days apart.
- A jump counts as running if the division doesn't set it apart. One that comes straight after the last repeat makes its recovery part of the cool-down. If the watch stalls at the very end of a repeat, the repeat ends before the stall.
- `--shortest` keeps a short stretch if the pauses leave no choice, or if the run would otherwise score worse than the old division. A standing start or a jump can be enough, so the 3-second row in the first example stays with `--shortest 10`.

## How long it takes
These times were measured on one machine, where the same run can take several times as long if its calls to Python cross between cores.

| Run | Time |
|-|-|
| An hour's session | 0.1 s, or 0.2 s with a repeat skipped |
| 100 repeats, in five hours | 1 to 2 s, or 4 to 5 s with one skipped |
| 480 repeats, in 24 hours | 3 minutes, or 10 with one skipped |
| 24 hours, with no plan | 8 to 35 s, of which reading an export takes 0.2 s |
| A smooth 24-hour fade, with `--shortest 10` | 1 to 2 minutes |
| A distance that only changes every few seconds | 20 to 25 s for three hours, and over 15 minutes for 24 |

A skipped repeat is slower because all three penalties are tried, which typing `--penalty` avoids. Except on a long fade, `--shortest` usually takes no longer, but with a plan the run is divided both with it and without. A distance that only changes every few seconds may need a higher `--penalty`.

## What is proved and what is only tested
### Proved
These hold for every report that's printed, whatever Python answers. The proofs start from what was read from your files, so they can't tell a GPS error from what you ran. They don't show that a report is always printed, or how soon.

- The stretches and pauses cover every second from the first reading to the last exactly once. No stretch spans a pause or a marked stop, and every pause is a real gap between two readings that's long enough or marked.
- Both divisions are made and scored with one penalty, and the new one never scores worse than the old. That penalty is the one that you typed, or else is chosen as "Options" says.
- Every credited repeat keeps the six rules that are listed under "What counts as a repeat", by the times and distances of your readings. No other way to credit the new division's stretches by those rules credits more repeats.
- Even with its pauses and jumps counted in its time, a credited repeat's pace is at most a third slower than the slack allows.
- Repeats are credited in the plan's order. None is credited twice, and no stretch is credited to two.
- If the report uses `--shortest`, a shorter stretch either has a pause or an end of the run on both sides, or is kept from the old division. None is kept unless the division that was found without them scores worse than the old one.
- At each penalty, `--shortest` is dropped just when a repeat would otherwise count a jump that's left out without it. If the report went without it, its last line says so.
- Every point that was found in an export is either a reading or left out by the rule above, and the report counts those that are left out. A reading has its point's time, and in TCX its distance.
- Each stretch and pause has a row, which is named as a repeat just if it's credited to that repeat. A credited repeat's row has the time and distance that count for it. The line `Ran` counts the credited repeats, and all the others are called skipped.
- When the command exits with 0, it has printed that report for your files and options, and nothing else, unless you asked for `--help`.

### Checked on every run
There's no report unless the old module's division covers the run, and its scores are whole numbers that aren't negative and add up to 10^18 at most.

### Only tested
- No other division that `--shortest` allows scores better, so a short stretch is only kept when it has to be. The tests try every division of short runs, and an unpruned search on longer ones. They also check which short stretches are kept, and that the option doesn't change the old division.
- The division splits the run where a repeat or a jump begins and ends, so that your repeats can be credited and easy running isn't taken for one.
- When several choices fit, the right stretches are credited and the right repeat is called skipped. A slow stretch counts against a repeat's fit, and a recovery that isn't overlong has no say.
- The other stretches are rightly called warm-up, recovery, extra effort or cool-down, and the right recoveries are reported.
- A chosen penalty gives the report that typing it would, and an export with no marked stop gives the report of a CSV of its readings, each apart from its one added line.
- The Python module scores and halves correctly, is given the right speeds, and has its scores carried to the right stretches.
- The files and the command line are read correctly, including an export's points and marks and the distances in a GPX, and the exit codes are right.
- Each printed pace follows from its time and distance, and the rest of the report's numbers, wording and layout are right.

## For programmers
The exit code is 1 if the Python module fails or gives a wrong answer, 2 for bad input or a missing main.foreign, and 3 if the output can't be written. It's 141 if the output is a pipe that was closed, and 101 if Python's process dies.

Every score comes from python/steady.py. A stretch's unsteadiness is the sum, over its seconds, of the squared difference from its average speed in m/s. You can change that and build again, as long as a score never falls when its stretch grows, which the command only sometimes catches. `--shortest` also takes it that a stretch scores at least as much as its two parts do together. Otherwise the new division may not be the best, though it's still no worse than the old.

NOTES.md has the finer rules. Start reading the code at src/analysis.stet, which divides the run by division.stet and credits the repeats by lineup.stet. The claims take their rules from src/rules.stet, and src/command/ has the tests of the whole command, by subject. `sh .ci/run` runs all the proofs and tests.
