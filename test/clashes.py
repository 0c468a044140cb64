#!/usr/bin/env python3
"""Runs the built server with no clinic today, and the largest tables in which a due dose clashes."""
import datetime

from harness import (
    BLANK_CARD, WEEK, long_card, longest_name, own_vaccines, rule, serving, spaced_ring, timed,
)

NOT_TODAY = {"weekdays": [WEEK[(datetime.date.today().weekday() + n) % 7] for n in range(2, 6)]}


def due_today(label, series, vaccines, request=BLANK_CARD):
    with serving(series, vaccines, village=NOT_TODAY):
        reply = timed(label, request)
        assert reply.startswith("PLAN 1 "), reply
        return reply.splitlines()[1].split()[1:]


def one_clash_among_many_linked_series(series_count, has_long_card):
    """The first series isn't allowed until tomorrow, and has to come ten days after the second."""
    names, series = spaced_ring(
        series_count,
        lambda n: {"doses": [rule(0, 40 + 7 * n)] * (100 // series_count), "extra": rule(0)},
        min_days=1,
    )
    series[names[-1]]["doses"] = [rule(0)]
    series[names[0]]["doses"] = [rule(1000)]
    series[names[0]]["min_days_after"][names[1]] = 10
    request = long_card(names[-1]) if has_long_card else BLANK_CARD
    label = f"a clash in {series_count} series, long card {has_long_card}"
    due = due_today(label, series, own_vaccines(names), request)
    assert due == names[2 : -1 if has_long_card else None], due


def a_clash_that_spreads():
    """Each of half the series is kept apart from the next, and the last from one that's not yet due."""
    names = [longest_name(n) for n in range(100)]
    series = {
        name: {
            "doses": [rule(1000 if n == 50 else 0)],
            "min_days_after": {names[m]: 10 for m in [n - 1, n + 1] if 0 <= m < 100 and {m, n} != {50, 51}},
        }
        for n, name in enumerate(names)
    }
    assert due_today("a clash that spreads", series, own_vaccines(names)) == names[51:]


def more_choices_of_what_is_due_than_can_be_tried():
    """A dose of the first series today brings its last in time, but the second would hold that up."""
    names, series = spaced_ring(99, lambda n: {"doses": [rule(0)]}, min_days=1)
    series[names[0]]["doses"] = [rule(0), rule(0, 9) | {"max_age_days": 1008}]
    series[names[0]]["min_days_after"][names[1]] = 9
    series[names[1]]["doses"] = [rule(1000)]
    assert due_today("too many choices", series, own_vaccines(names)) == names[2:]


for series_count in [20, 50, 100]:
    for has_long_card in [False, True]:
        one_clash_among_many_linked_series(series_count, has_long_card)
a_clash_that_spreads()
more_choices_of_what_is_due_than_can_be_tried()
