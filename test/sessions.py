#!/usr/bin/env python3
"""Runs the built program, $PROGRAM, on noisy sessions of a real size, and reads its report."""

import os
import random
import subprocess
import unittest
from pathlib import Path

STOPPED = None


def record(legs, seed, longest_gap=1):
    """Imitates a watch. Each leg is some seconds and a speed in m/s, or STOPPED."""
    generator = random.Random(seed)
    readings = {0: 0.0}
    second, distance, speed, error, due = 0, 0.0, 0.0, 0.0, 1
    for seconds, target in legs:
        if target is STOPPED:
            readings[second] = readings[second + seconds] = distance
            second, speed = second + seconds, 0.0
            continue

        for _ in range(seconds):
            speed += (target - speed) * 0.3
            error = 0.8 * error + generator.gauss(0, 0.12)
            distance += max(0.0, speed + error)
            second += 1
            if second >= due:
                readings[second] = distance
                due = second + generator.randint(1, longest_gap)
    return readings


def intervals(count, effort, recovery, skipped):
    legs = [(600, 3.0)]
    for number in range(1, count + 1):
        legs += [(effort[0], 2.4) if number == skipped else effort, recovery]
    return legs + [(600, 2.9)]


def seconds_in(clock):
    return sum(int(part) * 60**place for place, part in enumerate(reversed(clock.split(":"))))


class Sessions(unittest.TestCase):
    def last_line(self, readings, plan, *options):
        """Checks the printed scores and stretches against the readings, and returns the verdict."""
        rows = [f"{second},{distance:.2f}\n" for second, distance in readings.items()]
        Path("run.csv").write_text("time,distance\n" + "".join(rows))
        Path("plan.txt").write_text(plan)
        command = [os.environ["PROGRAM"], "run.csv", "plan.txt", *options]
        report = subprocess.run(command, check=True, stdout=subprocess.PIPE, text=True).stdout
        _, scores, stretches, workout = [block.splitlines() for block in report.split("\n\n")]

        old_score, new_score = [float(line.split()[-1]) for line in scores[1:3]]
        self.assertLessEqual(new_score, old_score)

        reached, pauses = 0, []
        for line in stretches[1:]:
            start, end = map(seconds_in, line.split()[:2])
            self.assertEqual(start, reached)
            reached = end
            if "paused" in line:
                pauses.append((start, end))

        times = list(readings)
        self.assertEqual(reached, times[-1])
        self.assertEqual(pauses, [(a, b) for a, b in zip(times, times[1:]) if b - a >= 10])
        return next(line for line in workout if line.startswith("Ran "))

    def test_the_skipped_repeat_is_found(self):
        for plan, effort, recovery in [
            ("400m at 3:45 recovery 90s", (90, 4.45), (90, 2.4)),
            ("400m at 3:45 recovery 90s", (90, 4.45), (90, STOPPED)),
            ("1km at 4:10 recovery 200m", (250, 4.0), (90, 2.2)),
            ("30s at 3:30 recovery 30s", (30, 4.8), (30, 2.6)),
            ("8min at 4:30 recovery 2min", (480, 3.7), (120, 2.7)),
        ]:
            for skipped in range(2, 7):
                with self.subTest(plan=plan, recovery=recovery, skipped=skipped):
                    legs = intervals(6, effort, recovery, skipped)
                    readings = record(legs, seed=skipped, longest_gap=skipped - 1)
                    verdict = self.last_line(readings, f"6 x {plan}")
                    self.assertEqual(verdict, f"Ran 5 of 6 repeats. Skipped: {skipped}.")

    def test_gentle_repeats_are_found_with_no_options(self):
        for seed in range(5):
            with self.subTest(seed=seed):
                legs = [(600, 2.56)] + [(60, 3.33), (60, 2.56)] * 10 + [(300, 2.56)]
                verdict = self.last_line(record(legs, seed), "10 x 1min at 5:00 recovery 1min")
                self.assertEqual(verdict, "Ran 10 of 10 repeats.")

    def test_a_hundred_repeats(self):
        readings = record(intervals(100, (90, 4.45), (90, 2.4), skipped=57), seed=1)
        verdict = self.last_line(readings, "100 x 400m at 3:45 recovery 90s")
        self.assertEqual(verdict, "Ran 99 of 100 repeats. Skipped: 57.")

    def test_six_steady_hours_earn_no_repeat(self):
        verdict = self.last_line(record([(6 * 3600, 3.0)], seed=1), "2 x 1km at 4:00")
        self.assertEqual(verdict, "Ran 0 of 2 repeats. Skipped: 1, 2.")

    def test_no_penalty_at_all(self):
        readings = record(intervals(6, (90, 4.45), (90, 2.4), skipped=4), seed=1)
        verdict = self.last_line(readings, "6 x 400m at 3:45 recovery 90s", "--penalty", "0")
        self.assertEqual(verdict, "Ran 5 of 6 repeats. Skipped: 4.")

    def test_the_largest_numbers(self):
        readings = {0: 0, 1: 0, 2: 10_000_000, 3: 10_000_000, 253_402_300_799: 10_000_000}
        plan = "10000km at 60:00 recovery 1000000000s"
        verdict = self.last_line(readings, plan, "--penalty", "1000000", "--slack", "100")
        self.assertEqual(verdict, "Ran 0 of 1 repeat. Skipped: 1.")


unittest.main()
