# Notes

## Rules that must always hold
1. Every second of my run, from the first reading to the last, is in exactly one stretch or pause.
2. No stretch spans a pause.
3. The new division never scores worse than my old module's, by the same score and the same penalty. Both divisions are made and scored with the one penalty that the report names.
4. No planned repeat is credited twice, and no running is credited to two repeats.
5. Stretches that I ran near a repeat's length and pace get their credit, and easy jogging gets none, within rules 8 and 9 and the limits that README.md gives.
6. Leaving out `--penalty` never credits fewer repeats than typing 10, 5 or 2 would.
7. A report that needs no lower penalty is exactly the one that `--penalty 10` gives.
8. Where a recovery was planned between two credited repeats, I paused or slowed down between them.
9. A jump adds nothing to a repeat's distance or pace, unless it follows a stall.
10. As many repeats are credited as the rules allow.
11. No stretch spans a stop of my watch.
12. Every point of an export is either a reading or counted as left out.
13. An export with no marked stop gives the same report as a CSV of its readings, apart from the line `Left out`.
14. A short or slightly long recovery never costs my best-fitting running its credit.
15. `--shortest` never makes a repeat count a jump that's left out without it.

## Other rules
- A pause is a gap in the recording that's `--pause` seconds or more, or that an export marks as a stop. Standing still with the watch running is a stretch like any other.
- Fractions of a second are dropped, and distances are rounded to centimeters. A CSV's other columns are ignored, but the whole file has to be valid CSV in UTF-8, with one `time` and one `distance`.
- A run is refused if it has fewer than two readings, a time that falls, or a distance that falls or passes 10,000 km, even one that's added up from positions. A CSV is also refused for an empty time or distance.
- An export is refused for a value that can't be read or is out of range, even in a point that would be left out. Its times have to be timestamps, and not seconds. Latitudes go to ±90, and longitudes to ±180.
- An export with several faults is refused for its XML first, then for several activities, then for its earliest faulty point. One that isn't UTF-8 is broken XML, whatever encoding it declares.
- A prefix needn't be declared. A DOCTYPE is skipped, so a reference to an entity that it defines is broken XML.
- Each sport of a multisport session in a TCX is an activity.
- If a point gives a value twice, the first counts. A `lat` or `lon` with no prefix goes before one with a prefix.
- Several marks between two neighboring readings make one pause. A mark before the first reading or after the last does nothing, and one beside a left-out point still counts.
- In GPX, each total is rounded to centimeters, and not each step. An unmarked gap keeps its distance, even if it's a pause.
- The distance over a gap that's too short to be a pause is spread evenly. Distance gained in a pause counts toward the run and a recovery, but toward no pace.
- A stretch that a pause makes necessary isn't an extra one, and has no penalty.
- The new division is the best one with no stretch under `--shortest` seconds, except as the next two lines say. A pause may be any length.
- If all the running between two pauses, or between a pause and an end of the run, is under `--shortest`, it's one stretch (rules 1 and 2). So is a whole run that's that short.
- If that division scores worse than the old one over the whole run, it's mended (rule 3). A tie isn't worse. Only the unbroken running where it scores worse changes. That gets the best division whose boundaries come from those two, and whose only short stretches are the old one's.
- Rules 6 and 7 compare reports with the same `--shortest`. Rules 5 and 9 go by the stretches that the report shows.
- For rule 15, a stretch of the division without `--shortest` is a jump by the pace of the repeat that would count it, or of the repeat that it's in without the option. It's only let off if, without the option, it's inside a credited repeat and straight after a stall. Slow running outside a repeat is no stall.
- A repeat counts as run if it's near its target pace and near its planned length.
- A repeat may take several stretches. Its length has to be within a quarter of the plan's, or within 5 seconds or 25 meters if that's more.
- A repeat has to begin and end within the slack of its pace. Pauses, slower stretches and the jumps that are left out may take up to a quarter of its elapsed time. One that still averages twice the target speed or more is taken for a GPS error.
- A stall is a stretch that's too slow for the slack, and a pause isn't one. Only the jump straight after it counts as running, and not even that one can begin or end a repeat.
- Outside a repeat, a jump is part of the warm-up, recovery, easy running or cool-down that it falls in, with its time and distance. The run's total distance keeps every jump.
- If a recovery was planned between one credited repeat and the next, there has to be a pause between them, or a stretch that's slower than the earlier repeat's last stretch, by exact speeds. That includes the recovery of a repeat that was skipped.
- Lengths and paces decide what's credited, and among equal repeats the last are called skipped. A recovery only has a say if it's overlong, which is more than one and a half times the plan's time or distance for it. So standing still is never overlong when a distance was planned, and an unplanned recovery isn't either, except as the next line says.
- If a repeat is skipped, her shortest recovery after an equal repeat takes the plan's place if none was planned, or if all of them overran it by more than a quarter and skipped repeats don't explain them all. So a lone recovery that wasn't planned is never overlong. Nor is one that's within one and a half times the plan's.
- Across skipped repeats, a recovery is only overlong if it's too long both for the one after the earlier credit and for the one before the later.
- An overlong recovery is weighed against lengths and paces, even when nothing is skipped. It shows a skip if it's nearer, by ratio, to the time of the skipped repeats and their recoveries than to one recovery. So a recovery that's much shorter than the skipped repeat may not show the skip.
- If the time between two repeats is only overlong because there are other efforts in it, it just chooses among credits that fit equally well. An effort here is any stretch that could begin a planned repeat. So a repeat that I gave up can be the one that's called skipped.
- A repeat begins and ends where it fits its length and pace best, unless that would credit fewer repeats, or the repeat before needs that running. Recoveries have no say in it. A tie goes to the earliest.
- A slow stretch inside a repeat, even a stall, counts against its fit by the time that it loses. It makes up for neither running too fast nor running too little. A pause doesn't count against it.
- If I slow down straight from running that fits a repeat better, and the repeat has a recovery planned, the slower running is only credited as that repeat if that credits more repeats.
- A stretch that's fast enough for an extra effort isn't one if both of its neighbors are faster, or if it has twice the speed of the plan's fastest pace, which is a GPS error.
- A recovery begins after its repeat, and after any extra efforts that directly follow it. It lasts until the next effort. After the last effort, it's only told from the cool-down if it's a stretch or pause of about the planned length.
- If the Python module fails at any penalty that's tried, there's no report.
- A line of the plan has at most 999 repeats, and a pace is at most 60:00. `--pause` is from 2 to 3600, `--shortest` from 1 to 3600, `--slack` from 0 to 100, and `--penalty` from 0 to 1000000.
