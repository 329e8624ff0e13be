"""The Python side of old_module.stet, which passes each call on to the old module.

An exception is reported as the module's failure. But an answer that doesn't fit the port's types,
or an exit, would be a panic, so those are turned into exceptions here.
"""

import steady


def calling(function, *arguments):
    try:
        return function(*arguments)
    except SystemExit as stop:
        raise RuntimeError(f"it called exit({stop.code!r})") from None


def whole_numbers(values, name, limit):
    for value in values:
        if type(value) is not int or not 0 <= value <= limit:
            raise ValueError(f"{name} has to be a whole number from 0 to {limit}, not {value!r}")
    return values


class Scorer:
    def __init__(self, speeds):
        self._steadiness = calling(steady.Steadiness, speeds)

    @staticmethod
    def of(speeds):
        return Scorer(speeds)

    def scores(self, starts, end):
        score = self._steadiness.score
        scores = calling(lambda: [score(start, end) for start in starts])
        return whole_numbers(scores, "a score", 10**18)

    def halve(self, penalty):
        ends = calling(steady.halve, self._steadiness, penalty)
        return whole_numbers(list(ends), "a stretch's end", 2**56)
