# Notes

## Open questions
- SPEC.md names no file formats. The run is a CSV of time and distance, and the plan is a few lines of text. Should the command read a watch's own files (FIT, TCX) too?
- SPEC.md doesn't say what a pause is. Here it's a gap in the recording. Standing still with the watch running is a stretch like any other.
- SPEC.md doesn't say when a repeat counts as run. Here every repeat has a target pace, and has to be run near that pace and near its planned length.

## Rules that must always hold
1. Every second of my run, from the first reading to the last, is in exactly one stretch or pause.
2. No stretch spans a pause.
3. The new division never scores worse than my old module's, by the same score and the same penalty.
4. No planned repeat is credited twice, and no running is credited to two repeats.
5. A repeat that I ran isn't called skipped, and easy jogging isn't credited as a repeat.
