#!/usr/bin/env python3
"""Tests the old module by itself."""

import random
import sys
import unittest
from fractions import Fraction
from math import floor
from pathlib import Path

sys.dont_write_bytecode = True
sys.path.insert(0, str(Path(__file__).resolve().parent.parent / "python"))

from steady import Steadiness, halve


def random_runs():
    generator = random.Random(1)
    for _ in range(200):
        top = generator.choice([2, 600])
        yield [generator.randint(0, top) for _ in range(generator.randint(1, 15))]


class Score(unittest.TestCase):
    def test_it_is_the_squared_distance_from_the_average(self):
        for speeds in random_runs():
            steadiness = Steadiness(speeds)
            for end in range(1, len(speeds) + 1):
                for start in range(end):
                    stretch = speeds[start:end]
                    average = Fraction(sum(stretch), len(stretch))
                    exact = sum((speed - average) ** 2 for speed in stretch)
                    self.assertEqual(steadiness.score(start, end), floor(exact))

    def test_it_never_falls_as_a_stretch_grows(self):
        for speeds in random_runs():
            steadiness = Steadiness(speeds)
            for start in range(len(speeds)):
                scores = [steadiness.score(start, end) for end in range(start + 1, len(speeds) + 1)]
                self.assertEqual(scores, sorted(scores))

    def test_it_is_at_least_that_of_two_parts_together(self):
        for speeds in random_runs():
            score, end = Steadiness(speeds).score, len(speeds)
            for point in range(1, end):
                self.assertGreaterEqual(score(0, end), score(0, point) + score(point, end))


class Halving(unittest.TestCase):
    def test_it_finds_clear_changes_of_pace(self):
        speeds = [300] * 20 + [500] * 10 + [200] * 15
        self.assertEqual(halve(Steadiness(speeds), 1000), [20, 30, 45])

    def test_a_split_has_to_save_more_than_the_penalty(self):
        self.assertEqual(halve(Steadiness([0, 10]), 49), [1, 2])
        self.assertEqual(halve(Steadiness([0, 10]), 50), [2])

    def test_it_misses_an_effort_that_takes_two_splits_to_see(self):
        speeds = [300] * 100 + [400] * 30 + [300] * 100
        self.assertEqual(halve(Steadiness(speeds), 100_000), [230])

    def test_the_shortest_runs(self):
        self.assertEqual(halve(Steadiness([]), 0), [])
        self.assertEqual(halve(Steadiness([300]), 0), [1])


unittest.main()
