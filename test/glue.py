#!/usr/bin/env python3
"""Tests src/old_module.py against changed versions of the old module.

An exception from it makes the command exit with 1. Anything else that doesn't fit the port in
src/old_module.stet is a panic.
"""

import sys
import unittest
from pathlib import Path
from unittest.mock import patch

sys.dont_write_bytecode = True
project = Path(__file__).resolve().parent.parent
sys.path[:0] = [str(project / "python"), str(project / "src")]

from old_module import Scorer


class ChangedScore(unittest.TestCase):
    def test_a_fraction_or_a_negative_score_is_an_error(self):
        for score in [1.5, -5]:
            with self.subTest(score=score), patch("steady.Steadiness.score", return_value=score):
                with self.assertRaisesRegex(ValueError, f"whole number .* not {score}"):
                    Scorer.of([300, 310]).scores([0], 2)


unittest.main()
