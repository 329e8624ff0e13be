# intervals

Finds the intervals in a run that was recorded without the lap button. It divides the run into stretches of steady pace, lines them up with the planned workout, and reports each repeat's pace and any that were skipped.

The old Python module, python/steady.py, scores how steady a stretch is, and divides a run by repeated halving. The command calls that module for every score, but chooses all the boundaries together, by optimal partitioning. It shows how the two divisions compare.

## Running it
Building needs Python 3.11 or later and a C compiler. Keep the folder tmp/main.foreign beside the program.

    stet build
    tmp/main example/run.csv example/plan.txt

```
Run: 5,337 m in 29:09, with 1 pause

Division       Stretches  Unsteadiness  Penalties     Score
old (halving)         12       86.2897   100.0000  186.2897
new (optimal)         12       79.2563   100.0000  179.2563
Lower is better, and each extra stretch costs 10. The new division scores better by 7.0334.
Only the old division splits at 9:12, 15:19.
Only the new division splits at 9:17, 15:15.

 From     To  Time  Distance     Pace  Workout
 0:00   7:00  7:00   1,261 m  5:33/km  warm-up
 7:00   7:45  0:45       0 m   paused  warm-up
 7:45   7:48  0:03       6 m  8:12/km  warm-up
 7:48   9:17  1:29     398 m  3:44/km  repeat 1
 9:17  10:45  1:28     199 m  7:23/km  recovery 1
10:45  12:11  1:26     385 m  3:44/km  repeat 2
12:11  13:44  1:33     236 m  6:34/km  recovery 2
13:44  15:15  1:31     399 m  3:48/km  repeat 3
15:15  19:43  4:28     618 m  7:14/km  recovery 3
19:43  21:17  1:34     399 m  3:56/km  repeat 5
21:17  22:49  1:32     225 m  6:50/km  recovery 5
22:49  24:20  1:31     409 m  3:42/km  repeat 6
24:20  29:09  4:49     804 m  6:00/km  cool-down

Repeat        Planned     Time  Distance     Pace  Off by  Recovery  Taken
     1  400 m at 3:45     1:29     398 m  3:44/km    -1 s      1:30  1:28, 199 m
     2  400 m at 3:45     1:26     385 m  3:44/km    -1 s      1:30  1:33, 236 m
     3  400 m at 3:45     1:31     399 m  3:48/km    +3 s      1:30  4:28, 618 m
     4  400 m at 3:45  skipped
     5  400 m at 3:45     1:34     399 m  3:56/km   +11 s      1:30  1:32, 225 m
     6  400 m at 3:45     1:31     409 m  3:42/km    -3 s      1:30  -
Ran 5 of 6 repeats. Skipped: 4.
```

**The run** is an export if its name ends in `.tcx` or `.gpx`, capitals or not. Any other is a CSV file with the columns `time` and `distance`. Times are seconds, or timestamps such as `2027-01-07T18:30:00Z`. Distances are the meters covered so far. Two readings in one second are refused in a CSV.

**An export** from a watch or a phone is read as it is:

    tmp/main example/stride.tcx

```
Run: 230 m in 1:16, with 1 pause
Left out 1 of 17 points.

Division       Stretches  Unsteadiness  Penalties    Score
old (halving)          3        0.2150    10.0000  10.2150
new (optimal)          3        0.2150    10.0000  10.2150
Lower is better, and each extra stretch costs 10. The divisions are the same.

From    To  Time  Distance     Pace
0:00  0:30  0:30      84 m  5:56/km
0:30  0:36  0:06       2 m   paused
0:36  1:01  0:25     111 m  3:46/km
1:01  1:16  0:15      33 m  7:30/km
```

| | TCX | GPX |
|-|-|-|
| A point | Each `Trackpoint` of the one `Activity`, with its `Time` and `DistanceMeters` | Each `trkpt`, with its `time`, `lat` and `lon` |
| The distance | The watch's own | The great-circle steps between readings, on a sphere of radius 6,371,000 m, except across a stop |
| The mark of a stop | A further `Track` in the same `Lap`, but not a new `Lap` | A new `trkseg` |

All else in the file is ignored, and a time with no zone is UTC. A point is left out if one of its values is missing or empty, or if it's in the same second as the last reading. A marked stop is a pause, however short, and whatever `--pause` says. An export is refused if its XML is broken or cut short, if it has several activities or fewer than two readings, or if a point is faulty. That point is named by its number, counting all points from 1.

All of a GPX's tracks are one run, even if they're days apart.

Paces from positions are rougher than the watch's own, since every wobble of the GPS counts as distance. So if you have a run in both formats, give the TCX.

**The plan** is optional. Each line has an effort and its target pace per kilometer, and may have a count and a recovery. Leave out the warm-up and the cool-down.

    # Lengths look like 400m, 1.2km, 1mi, 90s, 3min or 2:30.
    6 x 400m at 3:45 recovery 90s
    2 x 5min at 4:15 recovery 200m
    1km at 4:00

| Option | Default | Meaning |
|-|-|-|
| `--penalty POINTS` | 10, 5 or 2 | What each extra stretch adds to the score. Lower it to find gentler changes of pace, or raise it for a noisy recording. |
| `--shortest SECONDS` | 1 | The new division avoids stretches that are shorter than this. It's a whole number from 1 to 3600. |
| `--pause SECONDS` | 10 | The shortest gap between readings that's a pause without a marked stop. |
| `--slack PERCENT` | 15 | How much slower than its target pace a repeat may be. |

**The penalty** that you type is always used as it is. If you type none, it's 10 without a plan. With a plan, it's whichever of 10, 5 and 2 credits the most repeats, and a tie goes to the highest. These three have been tried only on simulated sessions. The report is the one that typing that penalty gives, and if it isn't 10, one more line says so:

    Ran 10 of 10 repeats.
    The penalty was lowered to 5, because 10 finds 0 of the repeats.

A very noisy recording can't settle whether a gentle repeat was run, and a low penalty may then take noise for one. So if the penalty was lowered, a repeat that you jogged through may have been credited, and `--penalty 10` shows the more cautious report. Noise can hide a gentle repeat too. Even in a clean recording, a very short and gentle one, such as 10 seconds at 4:40 between jogs at 6:00, needs a penalty below 2.

A penalty near 0 cuts the run into very short stretches. If the recoveries were within the slack of the target pace, or none were planned, the fast running may then be shared among more repeats than you ran, each up to a quarter short.

**The shortest stretch** gets rid of rows of a few seconds, without losing gentle repeats as a higher penalty would. With `--shortest 10`, the new division is the best-scoring one whose stretches all last 10 seconds or more. So boundaries may move, and a short stretch may grow rather than vanish. It applies at each penalty that's tried. Pauses keep their rows, and the old division stays as it is. A short stretch still appears in two cases:

- The running between two pauses, or a pause and an end of the run, is itself too short, or the whole run is.
- Every division without short stretches scores worse, over the whole run, than the old one, which may use them. The new division never scores worse, so it then keeps short stretches of the old one. It does that only in unbroken running where it would lose, and takes the best mix of the two divisions' boundaries there. A standing start or a GPS jump can be enough: the 3-second row in the first example stays with `--shortest 10`.

Repeats go by the stretches that are shown. So keep `--shortest` at or below your shortest repeat or recovery, or they may be missed. And a GPS jump that's merged into a longer stretch may make all of that stretch a jump.

The option never makes a repeat count a jump that's left out without it. With a plan, the run is divided without the option too, at each penalty. If a credited repeat would count any second of one of that division's jumps as running, that penalty goes without the option. A jump that counts as running either way, after a stall, doesn't cause that. The penalty is then chosen as usual, and if the report went without the option, its last line is:

    --shortest was not used, because it would count a GPS jump as running.

**What's credited** is as many repeats as the rules allow, and then the running that fits their lengths and paces best. Among equal repeats, the last are called skipped. A repeat begins and ends where it fits best, unless that would credit fewer repeats, or the repeat before needs that running. A slow stretch inside it always counts against its fit.

A recovery has no say in this if it's at most one and a half times its planned length, however short. Nor has an unplanned one, except that if you skipped a repeat, your shortest recovery after an equal one stands in for the plan's. A longer recovery counts against the credits on either side of it, unless skipped repeats explain it, and so it can show which you skipped. It can also get other running that fits credited instead, such as a brisk warm-up.

What's credited is a guess when several choices fit. And a recovery that's much shorter than a skipped repeat may not show the skip: with `4 x 2km at 4:10 recovery 60s`, a recovery of three minutes doesn't.

**A repeat** has to end within the slack, so one that fades past it gets no credit, whatever it averages, unless the part before the fade is long enough by itself. 250 m at 3:35 and then 150 m at 4:25 isn't 400 m at 3:45 until you raise `--slack`. The plan never splits a stretch, so equal repeats that you ran at one pace with no recovery are one long stretch, and are called skipped.

**An extra effort** is an uncredited stretch that's within half the slack of a planned pace, or faster. The half is rounded down to a whole percent, so it's 7% for a slack of 15.

**A planned recovery** takes a pause, or a stretch that's slower than the last one of the repeat before it. A noisy recording can fool this rule at any penalty, since one stretch that's slower by a hair will do. Recoveries within the slack may then be credited as repeats, as they may if the plan has no recovery, or if they fit the repeat better than your efforts do. Lower `--slack` until it leaves them out.

**A jump** in the GPS position is a stretch at twice a repeat's target speed or more. It can't begin or end the repeat. Inside one, it's named as the repeat, but like a pause it adds nothing to the repeat's time, distance or pace. A jump does still count if the division doesn't set it apart. So does one that comes straight after slow running inside a repeat, since that's taken for the watch catching up after a stall. Catching up can't end a repeat, so if the watch stalls at the very end, the repeat ends before the stall. A jump straight after the last repeat hides that repeat's recovery, which is then called the cool-down.

A stretch's unsteadiness is the sum, over its seconds, of the squared difference from its average speed in m/s. A division's score is its stretches' unsteadiness plus the penalties. You can change the score in python/steady.py and build again, as long as it gives whole numbers that never fall when a stretch is made longer. None may be negative, and a division's may add up to 10^18 at most. With `--shortest` above 1, the search also takes it that a stretch scores at least as much as its two parts do together. Today's score does. With one that doesn't, the new division may not be the best, but it's still no worse than the old.

The exit code is 1 if the Python module fails or gives a wrong answer, 2 for bad input or a missing main.foreign, and 3 if the output can't be written. It's 141 if the output is a pipe that was closed, and 101 if Python's process dies.

An hour's session takes about 0.1 s, and a 24-hour run 10 to 25 s, of which reading an export takes about 0.2 s. With `--shortest 10` it usually takes about as long, and often much less, but with a plan it may take the time of both divisions. A long, smooth fade is slow with `--shortest`: 24 hours of one take five to eight times as long as without. A distance that only changes every few seconds is slow too, and may need a higher `--penalty`: three hours of that take about 15 s, and 24 hours over five minutes. A hundred repeats take a second or two, but 480 take three minutes. If you type no penalty and 10 doesn't credit every repeat, the lower ones are tried too, which takes three or four times as long. A skipped repeat can double the time again, if her recoveries weren't planned or ran long.

## How sure it is
**Proved** of every report that's printed, whatever Python answers. The proofs start from what was read from your files: a CSV's readings, an export's points and marks, and the plan's repeats. So they're about the recording, and can't tell a GPS error from what you ran.

The division:
- The stretches and pauses cover every second from the first reading to the last exactly once.
- No stretch spans a pause, or a stop whose mark was found in the export.
- Every pause is a real gap between two readings, which is either long enough or marked as a stop.
- Both divisions are made and scored with one penalty, and the new one never scores worse than the stretches that the old module chose.
- Unless the report goes without `--shortest`, a new stretch is shorter than that in only two cases. Either it has a pause or an end of the run on both sides, or it's kept from the old division. None is kept unless the division that was found without them scores worse than the old one.

The repeats:
- They're looked for in the new division's stretches and pauses, with the times and distances that your readings give them.
- No planned repeat is credited twice, and no stretch is credited to two repeats. Repeats are credited in the plan's order.
- A credited repeat is within a quarter of its planned length, or within 5 seconds or 25 meters if that's more.
- Its first and last stretches are no slower than the slack allows, and aren't jumps.
- A jump that's a stretch of its own is left out of the repeat's time, distance and pace. But it counts in full if it comes straight after a stretch that's too slow for the slack.
- At most a quarter of a repeat's time is slow, paused or in jumps that are left out. So even with that time counted in, its pace is at most a third slower than the slack allows. It also averages less than twice its target speed.
- Where a recovery was planned between one credited repeat and the next, there's a pause between them, or a stretch that's slower than the earlier one's last. It may be of any length, so a GPS stall of two seconds can pass for a recovery.
- No other way to credit those stretches by these rules credits more repeats. The rules are in src/rules.stet.
- If the report uses `--shortest`, no repeat counts as running any second of a jump from the division without it, at the same penalty. The exception is a jump that's straight after a stall, in a repeat that's credited without the option.

The report:
- The table of stretches has a row for each stretch and pause of the new division. A row is named as a repeat if it's credited to that repeat, and only then.
- The line `Ran` gives the number of credited repeats. All the others are called skipped, there and in their rows.
- A credited repeat's row gives the time and distance of its stretches, without their pauses or the jumps that are left out.
- Every point that was found in an export is either a reading or counted as left out, by the rule above. A reading has its point's time, and in TCX its distance. If any were left out, the line after `Run:` says how many.
- A typed penalty is used as it is. If you type none, it's 10 without a plan. With a plan, it's whichever of 10, 5 and 2 credits the most repeats, and a tie goes to the highest. The divisions and the repeats all come from that one penalty.
- A penalty only goes without `--shortest` if a repeat would otherwise count such a jump. If the report went without it, its last line says so.
- When the command exits with 0, it has printed that report, for your files and options, and nothing else. `--help` is the exception.

The proofs don't show that a report is always printed, or how long it takes.

**Checked on every run:** that the old module's division covers the run, and that its scores are whole numbers, aren't negative and add up to 10^18 at most. If a check fails, there's no report. A score that falls as its stretch grows is only sometimes caught, so check that yourself if you change the score.

**Only tested:**
- That no other division scores better, among those that `--shortest` allows, and so that short stretches are kept only when they have to be. The tests try every division of short runs, and an unpruned search on longer ones.
- Which of the old division's short stretches are kept, and that `--shortest` doesn't change the old division.
- That the division splits the run where a repeat or a jump begins and ends, so that the repeats you ran can be credited and easy running isn't taken for one.
- Which repeat gets the credit when your running fits several, and so which is called skipped. That includes that a short or slightly long recovery never costs your best-fitting running its credit.
- Which stretches a repeat is given, when several choices fit it, and that a slow stretch counts against its fit.
- Which of the other stretches are called warm-up, recovery, extra effort or cool-down, and the recoveries that are reported.
- That the report for a chosen penalty is the same as for that one typed, which takes Python to give the same answers each time.
- The Python module, the speeds that it's given, and that each stretch carries the score which it gave.
- The times at which the old division is said to split.
- Reading the files and the command line, and the exit codes. That includes finding an export's points and marks in its XML, and the distances in GPX.
- That an export with no marked stop gives the same report as a CSV of its readings, apart from the line `Left out`.
- Working out each printed pace from its time and distance, for repeats as well as stretches.
- The rest of the report: how times, distances and lists of numbers are written, the layout of the tables, each stretch's Time and Distance, "Planned", "Off by", the summary, the comparison of scores, and the other lines after `Ran`.

The test sessions are simulated, and none comes from a real watch.
