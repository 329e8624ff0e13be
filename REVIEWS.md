# Reviews

## 2027-01-08, at b4d1629
A run below is a CSV with a reading every second, from `0,0`, and "300 s at 2.8" is 300 seconds at 2.8 m/s. A `/` separates a plan's lines. All runs are simulated, and times are on one core.

### What was tried
- 1,000 drawn runs against a separate, unpruned model of both divisions, with pauses, penalties from 0 to 100 and `--shortest` from 1 to 100. All scores agreed, including on the 556 that had to keep short stretches.
- 200 drawn runs as TCX, GPX and CSV, with look-alike elements, left-out points and the date line. The reports agreed. Exports that were cut short or doubled were refused.
- Odd CSVs, plans and option values, pipes, a link, and a Python module that raises, prints or dies. None showed a bug.
- Some 3,000 sessions with known skipped repeats, which found bugs 1 and 2. Runs of up to 24 hours, with and without `--shortest 10`, found bugs 3 and 4.

### Bugs, worst first
**1. A repeat that was run exactly is called skipped, and one that was left out is credited.**
- Plan: `1200m at 4:10 recovery 2min / 1000m at 4:10 recovery 90s / 600m at 4:10`, with no options.
- Run: 300 s at 2.8, 250 s at 4, 120 s at 2, 150 s at 4, 300 s at 2.8.
- Right: `Skipped: 1.` She ran exactly 1,000 m and 600 m, both at 4:10, and no 1,200. Rule 5 in NOTES.md gives the 1,000 its credit.
- Got: `Skipped: 2.` The row for `1,000 m at 4:10` says `skipped`, and the row for `1,200 m at 4:10` has her 1,000 m at 4:10/km. It's the same if the plan has no recoveries.

**2. A recovery that's cut short makes the wrong one of several equal repeats skipped.**
- Plan: `400m at 4:10 recovery 90s / 3 x 200m at 4:10 recovery 60s`, with no options.
- Run: 300 s at 2.8, 100 s at 4, 70 s at 2, 50 s at 4, 60 s at 2, 50 s at 4, 300 s at 2.8.
- Right: `Skipped: 4.` No recovery is overlong, and NOTES.md says, "Without one, the last are called skipped."
- Got: `Skipped: 2.`, and her two 200s are repeats 3 and 4. With 90 s in place of the 70, it's right.

**3. A 24-hour run that slows gradually takes six times as long with `--shortest 10`.**
- Run: at each second t from 0 to 86400, the distance is `3*t - t*t/172800`, to two places. That's a fade from 5:33/km to 8:20/km. There's no plan.
- Right: twice as long at most, by the ticket. README.md says "about as long".
- Got: 6.2 s without the option and 38.3 s with it, for the same report. Other fades took 5 to 8 times as long. With noise of 0.05 m/s in each second it was 3.3 times, and with a reading per 400 m lap and `--pause 600`, up to 2.6. With noise of 0.1 m/s in each second, it kept to the limit.

**4. A long run takes minutes if its distance only changes every few seconds.**
- Run: at each second t, the distance is `9 * floor(t/3)`, as from a phone that logs every second but gets a position every third. There's no plan and no option.
- Right: 10 to 25 s for 24 hours, by README.md.
- Got: 1.5 s for one hour and 14 s for three. For 24 hours there was no report after 5 minutes, when I stopped it. A noisy six-hour run of that kind took 58 s.

### For the owner to decide
These follow the rules or limits that README.md and NOTES.md give, but could hurt.
- **`--shortest` can make a repeat out of a GPS jump.** Jogging 300 s at 2.8, 1 s at 30 and 300 s at 2.8 earns nothing against `15s at 3:20`. With `--shortest 10` it's `Ran 1 of 1 repeat.`, at 3:01/km, with no warning.
- **`--shortest` often leaves the rows that the ticket is about,** and the report doesn't say why. This is the open question in NOTES.md. With `--shortest 10`, all 50 noisy sessions of 6 x 400 m with the watch stopped for each recovery kept short rows. And 10 s at 3, 3 s at 7, 200 s at 3, 100 s at 4, 300 s at 2.8, against `400m at 4:10`, still has a 3-second extra effort that cuts the warm-up in two.
- **Any pause or stall passes for a planned recovery, so one effort can earn two repeats.** An 800 at 4:10 with a 2-second GPS stall halfway earns both of `2 x 400m at 4:10 recovery 3min`. A kilometer at 4:10 with a 15-second pause at 800 m earns both of `1km at 4:10 recovery 2min / 200m at 3:45`.
- **Losing the signal can lose a repeat.** 400 m at 4:10 with no readings for its middle 30 seconds is called skipped, though the distance was recorded.
- **A slow line in the plan turns jogging into extra efforts.** With `2 x 400m at 4:10 recovery 90s / 10min at 5:40`, a warm-up and a cool-down at 5:57/km are extra efforts. So is a 90-second recovery jog that ends in a 20-second pause, and Taken is then `0:20, 0 m`.
- **A changed score that falls isn't always refused.** In a copy whose score was 0 for just the first 100 seconds, and 7.66 for the first 99, a 100-second run got a report with a score of 0. Today's score never falls.
- **480 repeats took 147 s,** about as README.md warns.
