"""Splits a run into steady stretches by repeated halving.

This is the runner's old module. A run is a list of speeds, one for each second, in whole
centimetres per second. A stretch is the seconds from `start` up to, but not including, `end`.
"""

from itertools import accumulate


class Steadiness:
    """Scores any stretch of one run in constant time."""

    def __init__(self, speeds):
        self.seconds = len(speeds)
        self._sums = [0, *accumulate(speeds)]
        self._squares = [0, *accumulate(speed * speed for speed in speeds)]

    def score(self, start, end):
        """Sums the squared differences between each second's speed and the stretch's average.

        An even pace scores 0, and lower is steadier. The score is rounded down to a whole number,
        so that totals can be compared exactly. It never falls when a stretch is made longer.
        """
        seconds = end - start
        total = self._sums[end] - self._sums[start]
        squares = self._squares[end] - self._squares[start]
        return (seconds * squares - total * total) // seconds


def best_split(steadiness, start, end):
    """Returns the lowest total score of two halves, and the earliest point that gives it."""
    return min(
        (steadiness.score(start, point) + steadiness.score(point, end), point)
        for point in range(start + 1, end)
    )


def halve(steadiness, penalty):
    """Keeps splitting at the best single point, for as long as a split saves more than `penalty`.

    Returns the second at which each stretch ends, in order.
    """
    ends = []
    waiting = [(0, steadiness.seconds)] if steadiness.seconds else []
    while waiting:
        start, end = waiting.pop()
        if end - start > 1:
            halves, point = best_split(steadiness, start, end)
            if halves + penalty < steadiness.score(start, end):
                waiting += [(point, end), (start, point)]
                continue
        ends.append(end)
    return ends
