#!/usr/bin/env python3
"""Tests src/old_module.py against changed versions of the old module.

An exception from it makes the command exit with 1. Anything else that doesn't fit the port in
src/old_module.stet is a panic.
"""

import sys
import unittest
from pathlib import Path
from unittest.mock import patch

sys.dont_write_bytecode = True
project = Path(__file__).resolve().parent.parent
sys.path[:0] = [str(project / "python"), str(project / "src")]

from old_module import Scorer


class ChangedScore(unittest.TestCase):
    def test_a_fraction_or_a_negative_score_is_an_error(self):
        for score in [1.5, -5]:
            with self.subTest(score=score), patch("steady.Steadiness.score", return_value=score):
                with self.assertRaisesRegex(ValueError, f"whole number .* not {score}"):
                    Scorer.of([300, 310]).scores([0], 2)


ANSWERS = [0, 1, -1, 2.0, float("nan"), None, "1", True, [1], 2**56, 2**56 + 1, 10**18, 10**18 + 1]


class AnyAnswer(unittest.TestCase):
    def expect_only_what_fits(self, call, answer, limit):
        if type(answer) is int and 0 <= answer <= limit:
            self.assertEqual(call(), [1, answer, 1])
        else:
            self.assertRaises(ValueError, call)

    def test_a_score_is_passed_on_just_if_it_fits(self):
        for answer in ANSWERS:
            with self.subTest(answer), patch("steady.Steadiness.score", side_effect=[1, answer, 1]):
                scorer = Scorer.of([300] * 3)
                self.expect_only_what_fits(lambda: scorer.scores([0, 1, 2], 3), answer, 10**18)

    def test_an_end_is_passed_on_just_if_it_fits(self):
        for answer in ANSWERS:
            with self.subTest(answer), patch("steady.halve", return_value=[1, answer, 1]):
                self.expect_only_what_fits(lambda: Scorer.of([300]).halve(0), answer, 2**56)

    def test_a_division_has_to_be_a_sequence(self):
        with patch("steady.halve", return_value=None):
            self.assertRaises(TypeError, Scorer.of([300]).halve, 0)

    def test_quitting_is_an_error_in_any_call(self):
        scorer = Scorer.of([300])
        for name, call in [
            ("steady.Steadiness", lambda: Scorer.of([300])),
            ("steady.Steadiness.score", lambda: scorer.scores([0], 1)),
            ("steady.halve", lambda: scorer.halve(0)),
        ]:
            with self.subTest(name), patch(name, side_effect=SystemExit("no data")):
                self.assertRaisesRegex(RuntimeError, "no data", call)


unittest.main()
