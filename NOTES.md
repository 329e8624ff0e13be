# Notes

## Rules that must always hold
1. Every second of my run, from the first reading to the last, is in exactly one stretch or pause.
2. No stretch spans a pause, whether that's a gap in the recording or a marked stop of my watch.
3. The new division never scores worse than my old module's. Both are made and scored with the same score, and with the one penalty that the report names.
4. No planned repeat is credited twice, and no running is credited to two repeats.
5. As many repeats are credited as the rules allow. So the report's stretches that I ran near a repeat's length and pace get their credit, and easy jogging gets none, within rules 6 and 7 and the limits that README.md gives.
6. Where a recovery was planned between two credited repeats, even after one that I skipped, I paused or slowed down between them.
7. A jump that has its own stretch adds nothing to a repeat's distance or pace, unless it follows a stall. `--shortest` never makes a repeat count one that's left out without it.
8. A short or slightly long recovery never costs my best-fitting running its credit.
9. Leaving out `--penalty` never credits fewer repeats than typing 10, 5 or 2 would, with the same other options. The report is the one that typing the chosen penalty gives, apart from the line that says it was lowered.
10. Every point of an export is either a reading or counted as left out. With no marked stop, the report is that of a CSV of those readings, apart from the line `Left out`.

## Other rules
These are the ones that neither SPEC.md nor README.md gives.

### Reading the files
- Fractions of a second are dropped, and distances are rounded to centimeters.
- A run is refused if it has fewer than two readings, a time that falls, or a distance that falls or passes 10,000 km, even one that's added up from positions.
- A CSV's other columns are ignored, but the whole file has to be valid CSV in UTF-8, with one `time` and one `distance`. It's refused for an empty time or distance, or for two readings in one second.
- In TCX, a point is each `Trackpoint` of the one `Activity`, with its `Time` and `DistanceMeters`. Each sport of a multisport session is an activity. A further `Track` in the same `Lap` marks a stop, but a new `Lap` doesn't.
- In GPX, a point is each `trkpt`, with its `time`, `lat` and `lon`, and a new `trkseg` marks a stop.
- A GPX's distance adds up the great-circle steps between readings, on a sphere of radius 6,371,000 m. Each total is rounded, and not each step. A marked stop adds no distance, but an unmarked gap keeps its own, even if it's a pause.
- All else in an export is ignored. An empty value is a missing one. If a point gives a value twice, the first counts, and a `lat` or `lon` with no prefix goes before one with a prefix.
- An export's times have to be timestamps, and one with no zone is UTC. Latitudes go to ±90, and longitudes to ±180. It's refused for a value that can't be read or is out of range, even in a point that would be left out.
- An export is refused first for XML that's broken or cut short, then for several activities, and then for its earliest faulty point. That point is named by its number, counting all points from 1.
- An export that isn't UTF-8 is broken XML, whatever encoding it declares. A prefix needn't be declared. A DOCTYPE is skipped, so a reference to an entity that it defines is broken XML.
- Several marks between two neighboring readings make one pause. A mark before the first reading or after the last does nothing, and one beside a left-out point still counts.
- A line of the plan has at most 999 repeats, and a pace is at most 60:00. Every option but `--penalty` takes a whole number.

### Dividing the run
- The distance over a gap that's too short to be a pause is spread evenly. Distance gained in a pause counts toward the run and a recovery, but toward no pace.
- A stretch that a pause makes necessary isn't an extra one, and has no penalty.
- At each penalty that's tried, the new division is the best one with no stretch under `--shortest`. A pause may be any length. If all the running between two pauses or ends of the run is too short, it's one stretch.
- If that division scores worse than the old one over the whole run, it's mended (rule 3). A tie isn't worse. Only the unbroken running where it scores worse changes. That gets the best division whose boundaries come from those two, and whose only short stretches are the old one's.
- If the Python module fails at any penalty that's tried, there's no report.

### Jumps
- A stall is a stretch inside a repeat that's too slow for the slack. A pause isn't one, and nor is slow running outside a repeat.
- A jump inside a repeat is named as the repeat. Any other is part of the warm-up, recovery, easy running or cool-down that it falls in, with its time and distance. The run's total distance keeps every jump.
- For rule 7, a stretch of the division without `--shortest` is a jump by the pace of the repeat that would count it, or of the repeat that it's in without the option. It's only let off if, without the option, it comes straight after a stall.
- Each penalty keeps or drops `--shortest` by itself, and the penalty is chosen after that.

### Choosing what's credited
- Rule 6 compares exact speeds, and not the printed paces.
- A repeat begins and ends where it fits its length and pace best, unless that would credit fewer repeats, or the repeat before needs that running. Recoveries have no say in it. A tie goes to the earliest.
- A slow stretch inside a repeat, even a stall, counts against its fit by the time that it loses. It makes up for neither running too fast nor running too little. A pause doesn't count against it.
- If I slow down straight from running that fits a repeat better, and the repeat has a recovery planned, the slower running is only credited as that repeat if that credits more repeats.
- A recovery is overlong by time or by distance, whichever the plan gives. So standing still is never overlong when a distance was planned, and an unplanned recovery isn't either, except as the next line says.
- If a repeat is skipped, my shortest recovery after an equal repeat takes the plan's place if none was planned, or if all of them overran it by more than a quarter and skipped repeats don't explain them all. So a lone recovery that wasn't planned is never overlong. Nor is one that's within one and a half times the plan's.
- Across skipped repeats, a recovery is only overlong if it's too long both for the one after the earlier credit and for the one before the later.
- An overlong recovery is weighed against lengths and paces. It shows a skip if it's nearer, by ratio, to the time of the skipped repeats and their recoveries than to one recovery.
- If the time between two repeats is only overlong because it has stretches that could begin a planned repeat, it just chooses among credits that fit equally well. So a repeat that I gave up can be the one that's called skipped.

### Naming the other stretches
- An extra effort is an uncredited stretch that's within half the slack of a planned pace, or faster. The half is rounded down to a whole percent. It isn't one if both of its neighbors are faster, or if it has twice the speed of the plan's fastest pace.
- A recovery begins after its repeat, and after any extra efforts that directly follow it. It lasts until the next repeat or extra effort. After the last of those, it's only told from the cool-down if it's a stretch or pause of about the planned length.
