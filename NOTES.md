# Notes

## Open questions
- SPEC.md names no file formats. The run is a CSV of time and distance, and the plan is a few lines of text. Should the command read a watch's own files (FIT, TCX) too?
- SPEC.md doesn't say what a pause is. Here it's a gap in the recording. Standing still with the watch running is a stretch like any other.
- SPEC.md doesn't say when a repeat counts as run. Here every repeat has a target pace, and has to be run near that pace and near its planned length.
- SPEC.md gives no penalty. The default of 10 was chosen on simulated sessions, and should be tried on her real ones. With it, a short repeat that's little faster than the warm-up can be lost in the warm-up and counted as skipped. The report then suggests a lower penalty.

## Rules that must always hold
1. Every second of my run, from the first reading to the last, is in exactly one stretch or pause.
2. No stretch spans a pause.
3. The new division never scores worse than my old module's, by the same score and the same penalty.
4. No planned repeat is credited twice, and no running is credited to two repeats.
5. Stretches that I ran near a repeat's length and pace get their credit, and easy jogging gets none.

## Other rules
- Fractions of a second are dropped, and distances are rounded to centimeters. Other columns are ignored.
- A run is refused if it has fewer than two readings, an empty time or distance, a time that isn't in a later second than the one before, or a distance that falls or passes 10,000 km.
- The distance over a gap that's too short to be a pause is spread evenly. Distance gained in a pause counts toward the run and a recovery, but toward no pace.
- A stretch that a pause makes necessary isn't an extra one, and has no penalty.
- A repeat may take several stretches. Its length has to be within a quarter of the plan's, or within 5 seconds or 25 meters if that's more.
- A repeat has to begin and end within the slack of its pace. Pauses and slower stretches may take up to a quarter of its elapsed time. Twice the target speed or more is taken for a GPS error.
- If a recovery was planned between two repeats, some stretch or pause has to lie between them.
- As many repeats as possible are credited. Among equal repeats, an overlong recovery shows which was skipped. Without one, the last are called skipped.
- Uncredited running within half the slack of a planned pace is an extra effort, unless it lies between two faster stretches.
- A recovery lasts until the next effort. After the last effort, it's only told from the cool-down if it's a stretch or pause of about the planned length.
- A line of the plan has at most 999 repeats, and a pace is at most 60:00. `--pause` is from 2 to 3600, `--slack` from 0 to 100, and `--penalty` from 0 to 1000000.
