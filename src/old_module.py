"""The Python side of old_module.stet, which passes each call on to the old module."""

import steady


class Scorer:
    def __init__(self, speeds):
        self._steadiness = steady.Steadiness(speeds)

    @staticmethod
    def of(speeds):
        return Scorer(speeds)

    def scores(self, starts, end):
        score = self._steadiness.score
        return [score(start, end) for start in starts]

    def halve(self, penalty):
        return steady.halve(self._steadiness, penalty)
