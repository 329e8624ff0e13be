# Reviews

## 2027-01-08, at b4d1629
A run below is a CSV with a reading every second, from `0,0`, and "300 s at 2.8" is 300 seconds at 2.8 m/s. A `/` separates a plan's lines. All runs are simulated, and times are on one core.

### What was tried
- 1,000 drawn runs against a separate, unpruned model of both divisions, with pauses, penalties from 0 to 100 and `--shortest` from 1 to 100. All scores agreed, including on the 556 that had to keep short stretches.
- 200 drawn runs as TCX, GPX and CSV, with look-alike elements, left-out points and the date line. The reports agreed. Exports that were cut short or doubled were refused.
- Odd CSVs, plans and option values, pipes, a link, and a Python module that raises, prints or dies. None showed a bug.
- Some 3,000 sessions with known skipped repeats, which found bugs 1 and 2. Runs of up to 24 hours, with and without `--shortest 10`, found bugs 3 and 4.

### Bugs, worst first
**1. A repeat that was run exactly is called skipped, and one that was left out is credited.**
- Plan: `1200m at 4:10 recovery 2min / 1000m at 4:10 recovery 90s / 600m at 4:10`, with no options.
- Run: 300 s at 2.8, 250 s at 4, 120 s at 2, 150 s at 4, 300 s at 2.8.
- Right: `Skipped: 1.` She ran exactly 1,000 m and 600 m, both at 4:10, and no 1,200. Rule 5 in NOTES.md gives the 1,000 its credit.
- Got: `Skipped: 2.` The row for `1,000 m at 4:10` says `skipped`, and the row for `1,200 m at 4:10` has her 1,000 m at 4:10/km. It's the same if the plan has no recoveries.

**2. A recovery that's cut short makes the wrong one of several equal repeats skipped.**
- Plan: `400m at 4:10 recovery 90s / 3 x 200m at 4:10 recovery 60s`, with no options.
- Run: 300 s at 2.8, 100 s at 4, 70 s at 2, 50 s at 4, 60 s at 2, 50 s at 4, 300 s at 2.8.
- Right: `Skipped: 4.` No recovery is overlong, and NOTES.md says, "Without one, the last are called skipped."
- Got: `Skipped: 2.`, and her two 200s are repeats 3 and 4. With 90 s in place of the 70, it's right.

**3. A 24-hour run that slows gradually takes six times as long with `--shortest 10`.**
- Run: at each second t from 0 to 86400, the distance is `3*t - t*t/172800`, to two places. That's a fade from 5:33/km to 8:20/km. There's no plan.
- Right: twice as long at most, by the ticket. README.md says "about as long".
- Got: 6.2 s without the option and 38.3 s with it, for the same report. Other fades took 5 to 8 times as long. With noise of 0.05 m/s in each second it was 3.3 times, and with a reading per 400 m lap and `--pause 600`, up to 2.6. With noise of 0.1 m/s in each second, it kept to the limit.

**4. A long run takes minutes if its distance only changes every few seconds.**
- Run: at each second t, the distance is `9 * floor(t/3)`, as from a phone that logs every second but gets a position every third. There's no plan and no option.
- Right: 10 to 25 s for 24 hours, by README.md.
- Got: 1.5 s for one hour and 14 s for three. For 24 hours there was no report after 5 minutes, when I stopped it. A noisy six-hour run of that kind took 58 s.

### For the owner to decide
These follow the rules or limits that README.md and NOTES.md give, but could hurt.
- **`--shortest` can make a repeat out of a GPS jump.** Jogging 300 s at 2.8, 1 s at 30 and 300 s at 2.8 earns nothing against `15s at 3:20`. With `--shortest 10` it's `Ran 1 of 1 repeat.`, at 3:01/km, with no warning.
- **`--shortest` often leaves the rows that the ticket is about,** and the report doesn't say why. This is the open question in NOTES.md. With `--shortest 10`, all 50 noisy sessions of 6 x 400 m with the watch stopped for each recovery kept short rows. And 10 s at 3, 3 s at 7, 200 s at 3, 100 s at 4, 300 s at 2.8, against `400m at 4:10`, still has a 3-second extra effort that cuts the warm-up in two.
- **Any pause or stall passes for a planned recovery, so one effort can earn two repeats.** An 800 at 4:10 with a 2-second GPS stall halfway earns both of `2 x 400m at 4:10 recovery 3min`. A kilometer at 4:10 with a 15-second pause at 800 m earns both of `1km at 4:10 recovery 2min / 200m at 3:45`.
- **Losing the signal can lose a repeat.** 400 m at 4:10 with no readings for its middle 30 seconds is called skipped, though the distance was recorded.
- **A slow line in the plan turns jogging into extra efforts.** With `2 x 400m at 4:10 recovery 90s / 10min at 5:40`, a warm-up and a cool-down at 5:57/km are extra efforts. So is a 90-second recovery jog that ends in a 20-second pause, and Taken is then `0:20, 0 m`.
- **A changed score that falls isn't always refused.** In a copy whose score was 0 for just the first 100 seconds, and 7.66 for the first 99, a 100-second run got a report with a score of 0. Today's score never falls.
- **480 repeats took 147 s,** about as README.md warns.

## 2027-01-08, second review, at bef7cc6
The code is the same as above, so bugs 1 to 4 are still open, and the numbers go on from there. Runs and plans are written the same way. There are no options unless one is given.

### What was tried
- Some 50 sessions made by hand, mostly about where a credited repeat begins and ends, and the pace that it's then given. They had dashes, waits, uneven repeats, brisk warm-ups, sets, progressions, and recoveries that ran long or short. They found bugs 5 to 8.
- 1,600 drawn sessions with every repeat run, with gradual changes of speed, fades, noise, and in some a reading every 1 to 7 seconds. In 1,595, all repeats were credited, within 15 s/km of their true paces. The other five each lost a repeat that began or ended too slowly.
- Timestamps with a change of zone, a leap second, a leap day, drifting fractions and the years 1 to 9999, and the largest times and distances. None gave a panic or broke a rule.
- Running through a link, with an empty environment, with `PYTHONPATH` or `PYTHONHOME` set, and in a folder with another steady.py. The reports were the same.
- Penalties from 0 to 1000, `--shortest 3600`, `--slack 100`, a plan of 999 repeats, and a watch left running for 11 hours. Each took under 2 s. Three hours with distances in steps of 10 m took 16 s, which looks like bug 4.

### Bugs, worst first
**5. A dash and a wait before a repeat are counted in it, so an exact repeat is a minute per kilometer off.**
- Plan: `2 x 400m at 4:10 recovery 90s`.
- Run: 300 s at 2.8, 100 s at 4, 90 s at 2, 5 s at 4, 25 s at 0, 100 s at 4, 300 s at 2.8. After her recovery she dashes across a road, waits at the line, and runs the second 400.
- Right: repeat 2 is from 8:40 to 10:20, and is `1:40  400 m  4:10/km  0 s`. That one stretch is exactly the planned length and pace. The program says so if the plan has `recovery 2min`.
- Got: it's from 8:10, and is `2:10  420 m  5:10/km  +60 s`, with no warning. With kilometers and an 80-second wait, it's `+78 s`.

**6. The warm-up is credited as a repeat, and a repeat that was run exactly is an extra effort.**
- Plan: `2 x 10min at 4:54 recovery 2min`.
- Run: 600 s at 3, 120 s at 0, 600 s at 3.4, 150 s at 2, 600 s at 3.4, 300 s at 2.5. She warms up at 5:33/km, stands for two minutes, and runs both repeats, with a recovery that's 30 s too long.
- Right: the two stretches of 10:00 at 4:54/km are repeats 1 and 2, by rule 5. The warm-up is just within the slack, but it fits worse, and crediting it adds no repeat. With 120 s in place of the 150, it's right.
- Got: the warm-up is repeat 1, at `5:33/km  +39 s`. Her first repeat is repeat 2, and her second is an extra effort. If she stops the watch for the two minutes, a recovery of 140 s is enough.

**7. A short recovery cuts the start off the next repeat.**
- Plan: `2 x 4min at 4:02 recovery 90s`.
- Run: 300 s at 2.8, 30 s at 5, 210 s at 4, 60 s at 2, 30 s at 5, 210 s at 4, 300 s at 2.8. She starts both repeats fast.
- Right: both are `4:00  990 m  4:02/km  0 s`, since she ran them alike, and as planned. With 90 s in place of the 60, it's right.
- Got: repeat 2 is `3:30  840 m  4:10/km  +8 s`, and its first 30 seconds are an extra effort.

**8. A recovery of three times its planned length doesn't show which repeat was skipped.**
- Plan: `4 x 2km at 4:10 recovery 60s`.
- Run: 300 s at 2.8, 500 s at 4, 60 s at 2, 500 s at 4, 180 s at 2, 500 s at 4, 300 s at 2.8.
- Right: `Skipped: 3.` NOTES.md says that "an overlong recovery shows which was skipped", and that it's overlong "by the plan's time or distance for it". With 400s and 90 s recoveries, twice the plan's time does show it.
- Got: `Skipped: 4.` It takes about 200 s to get 3. If the repeat's length is meant to matter, it's NOTES.md that's wrong.

### For the owner to decide
These follow the rules or limits that README.md and NOTES.md give, but could hurt.
- **A repeat that was far too fast can be shown as exactly on pace.** 300 s at 2.8, 80 s at 5, 20 s at 0, 5 s at 4, 65 s at 2, 80 s at 5, 300 s at 2.8 has two 400s at 3:20/km. Against `2 x 400m at 4:10 recovery 90s`, the first is `4:10/km  0 s`, since it "fits best" with the standing and the dash after it. The second is `-50 s`.
- **A plain jog can earn gentle repeats.** I drew 40-minute jogs at 2.8 m/s, with noise that lasts a few seconds, against `8 x 30s at 4:40 recovery 60s`. With noise of 0.3 m/s, 36 of 50 earned a repeat. With 0.5, all did, and eight earned all 8. README.md warns of this, but the report says only that the penalty was lowered.
- **Two efforts and the whole recovery between them pass for one repeat.** Six times 100 s at 4 and 60 s at 2, which is six 400s, is `Ran 3 of 3 repeats.` against `3 x 1km at 4:10 recovery 60s`.
- **A slow start loses a repeat, as a fade does.** 300 s at 2.8, 40 s at 3.3, 60 s at 4.5, 300 s at 2.8 has 402 m at 4:09/km, but `400m at 4:10` is skipped. The paragraph "A repeat" in README.md warns only of the fade.
- **A real wait followed by a GPS jump makes a repeat faster.** 50 s at 4, 10 s at 0, 1 s at 80, 50 s at 4 is 480 m at 3:51/km, where she ran 400 m at 4:10 and waited.
- **A recording with a reading every 10 seconds is all pauses.** An exact 4 x 400 m gets `Ran 0 of 4 repeats.`, with no advice. `--pause 11` credits all four.
- **A GPX with two days' runs is one run.** Two `trk`s of 400 m, two days apart, earn `2 x 400m at 4:10 recovery 90s` with a recovery of 47:58:20. README.md says that an export with several activities is refused, but only a TCX is.
