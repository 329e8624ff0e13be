#!/usr/bin/env python3
"""Times the built program, $PROGRAM, on a 24-hour run, with and without --shortest 10."""

import os
import subprocess
import time
import unittest
from pathlib import Path

# Calls to Python take a far steadier time if they don't cross between cores.
if hasattr(os, "sched_setaffinity"):
    os.sched_setaffinity(0, {max(os.sched_getaffinity(0))})


class DayOfDashes(unittest.TestCase):
    def seconds_taken(self, *options, stretches):
        start = time.monotonic()
        report = subprocess.check_output([os.environ["PROGRAM"], "dashes.csv", *options], text=True)
        self.assertEqual(len(report.split("\n\n")[-1].splitlines()[1:]), stretches)
        return time.monotonic() - start

    def ratio(self):
        without = self.seconds_taken(stretches=1783)
        return self.seconds_taken("--shortest", "10", stretches=1) / without

    def test_hiding_the_dashes_takes_at_most_twice_as_long(self):
        rows, distance = ["time,distance\n"], 0.0
        for second in range(24 * 3600 + 1):
            rows.append(f"{second},{distance}\n")
            distance += 7.5 if 40 <= second % 97 < 43 else 3.0
        Path("dashes.csv").write_text("".join(rows))

        # A busy machine can slow any one run several times over.
        self.assertTrue(any(self.ratio() <= 2 for _ in range(3)))


unittest.main()
