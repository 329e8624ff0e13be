# intervals

Finds the intervals in a run that was recorded without the lap button. It divides the run into stretches of steady pace, lines them up with the planned workout, and reports each repeat's pace and any that were skipped.

The old Python module, python/steady.py, scores how steady a stretch is, and divides a run by repeated halving. The command calls that module for every score, but chooses all the boundaries together, by optimal partitioning. It shows how the two divisions compare.

## Running it
Building needs Python 3.11 or later and a C compiler. Keep the folder tmp/main.foreign beside the program.

    stet build
    tmp/main example/run.csv example/plan.txt

```
Run: 5,337 m in 29:09, with 1 pause

Division       Stretches  Unsteadiness  Penalties     Score
old (halving)         12       86.2897   100.0000  186.2897
new (optimal)         12       79.2563   100.0000  179.2563
Lower is better, and each extra stretch costs 10. The new division scores better by 7.0334.
Only the old division splits at 9:12, 15:19.
Only the new division splits at 9:17, 15:15.

 From     To  Time  Distance     Pace  Workout
 0:00   7:00  7:00   1,261 m  5:33/km  warm-up
 7:00   7:45  0:45       0 m   paused  warm-up
 7:45   7:48  0:03       6 m  8:12/km  warm-up
 7:48   9:17  1:29     398 m  3:44/km  repeat 1
 9:17  10:45  1:28     199 m  7:23/km  recovery 1
10:45  12:11  1:26     385 m  3:44/km  repeat 2
12:11  13:44  1:33     236 m  6:34/km  recovery 2
13:44  15:15  1:31     399 m  3:48/km  repeat 3
15:15  19:43  4:28     618 m  7:14/km  recovery 3
19:43  21:17  1:34     399 m  3:56/km  repeat 5
21:17  22:49  1:32     225 m  6:50/km  recovery 5
22:49  24:20  1:31     409 m  3:42/km  repeat 6
24:20  29:09  4:49     804 m  6:00/km  cool-down

Repeat        Planned     Time  Distance     Pace  Off by  Recovery  Taken
     1  400 m at 3:45     1:29     398 m  3:44/km    -1 s      1:30  1:28, 199 m
     2  400 m at 3:45     1:26     385 m  3:44/km    -1 s      1:30  1:33, 236 m
     3  400 m at 3:45     1:31     399 m  3:48/km    +3 s      1:30  4:28, 618 m
     4  400 m at 3:45  skipped
     5  400 m at 3:45     1:34     399 m  3:56/km   +11 s      1:30  1:32, 225 m
     6  400 m at 3:45     1:31     409 m  3:42/km    -3 s      1:30  -
Ran 5 of 6 repeats. Skipped: 4.
```

**The run** is a CSV file with the columns `time` and `distance`. Times are seconds, or timestamps such as `2027-01-07T18:30:00Z`. Distances are the meters covered so far.

**The plan** is optional. Each line has an effort and its target pace per kilometer, and may have a count and a recovery. Leave out the warm-up and the cool-down.

    # Lengths look like 400m, 1.2km, 1mi, 90s, 3min or 2:30.
    6 x 400m at 3:45 recovery 90s
    2 x 5min at 4:15 recovery 200m
    1km at 4:00

| Option | Default | Meaning |
|-|-|-|
| `--penalty POINTS` | 10, 5 or 2 | What each extra stretch adds to the score. Lower it to find gentler changes of pace, or raise it for a noisy recording. |
| `--pause SECONDS` | 10 | The shortest gap between readings that's a pause. |
| `--slack PERCENT` | 15 | How much slower than its target pace a repeat may be. |

**The penalty** that you type is always used as it is. If you type none, it's 10 without a plan. With a plan, it's whichever of 10, 5 and 2 credits the most repeats, and a tie goes to the highest. The report is the one that typing that penalty gives, and if it isn't 10, one more line says so:

    Ran 10 of 10 repeats.
    The penalty was lowered to 5, because 10 finds 0 of the repeats.

A very noisy recording can't settle whether a gentle repeat was run, and a low penalty may then take noise for one. So if the penalty was lowered, a repeat that you jogged through may have been credited, and `--penalty 10` shows the more cautious report. Noise can hide a gentle repeat too. Even in a clean recording, a very short and gentle one, such as 10 seconds at 4:40 between jogs at 6:00, needs a penalty below 2.

A stretch's unsteadiness is the sum, over its seconds, of the squared difference from its average speed in m/s. A division's score is its stretches' unsteadiness plus the penalties. You can change the score in python/steady.py and build again, as long as it gives whole numbers that never fall when a stretch is made longer.

The exit code is 1 if the Python module fails, 2 for bad input, and 3 if the output can't be written.

An hour's session takes about 0.1 s, and a 24-hour run 10 to 25 s. A hundred repeats take a second or two, but 480 take three minutes. If you type no penalty and 10 doesn't credit every repeat, the lower ones are tried too, which takes three or four times as long.

## How sure it is
**Proved** of every division and lineup that's returned, whatever Python answers:
- The stretches and pauses cover every second from the first reading to the last exactly once.
- No stretch spans a pause, and every pause is a real gap between two readings.
- Both divisions are made and scored with one penalty, and the new one never scores worse.
- No planned repeat is credited twice, and no stretch is credited to two repeats. Repeats are credited in the plan's order.
- When the penalty is chosen for you, each of 10, 5 and 2 is tried, unless every repeat is credited already. The divisions and the lineup come whole from one of those tries, and no try credits more repeats.

**Checked on every run:** that the old module's division covers the run, and that the scores which the search compares don't fall as a stretch grows. If either check fails, there's no report.

**Only tested:**
- That no other division at all scores better. The tests try every division of short runs, and an unpruned search on longer ones.
- That the repeats she ran are credited, that easy running isn't, and that the right one is called skipped.
- That a tie goes to the highest penalty, that a typed one is used as it is, and that the report for a chosen penalty is the same as for that one typed.
- The Python module, and that each stretch carries the score which it gave.
- Reading the files, working out speeds and paces, and printing the report.

The test sessions are simulated, and none comes from a real watch.
