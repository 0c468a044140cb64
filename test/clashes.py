#!/usr/bin/env python3
"""Runs the built server with no clinic today, and the largest tables in which a due dose clashes."""
import datetime

from harness import WEEK, longest_name, rule, serving, spaced_ring, timed

NOT_TODAY = {"weekdays": [WEEK[(datetime.date.today().weekday() + n) % 7] for n in range(2, 6)]}


def due_today(label, series, vaccines, card=""):
    with serving(series, vaccines, village=NOT_TODAY):
        reply = timed(label, f"CARD 1 V1 999D {card}")
        assert reply.startswith("PLAN 1 "), reply
        return reply.splitlines()[1].split()[1:]


def one_clash_among_many_linked_series(series_count, card_size):
    """The first series isn't allowed until tomorrow, and has to come ten days after the second."""
    names = [longest_name(n) for n in range(series_count)]
    series = {
        name: {
            "doses": [rule(0, 40 + 7 * n)] * (100 // series_count),
            "extra": rule(0),
            "min_days_after": spaced_ring(names, n, 1),
        }
        for n, name in enumerate(names)
    }
    series[names[-1]]["doses"] = [rule(0)]
    series[names[0]]["doses"] = [rule(1000)]
    series[names[0]]["min_days_after"][names[1]] = 10
    past = [datetime.date.today() - datetime.timedelta(days=5 + n) for n in range(card_size)]
    card = " ".join([names[-1], *map(str, past)]) if past else ""
    label = f"a clash in {series_count} series, {card_size} on the card"
    due = due_today(label, series, [(name, [name]) for name in names], card)
    assert due == names[2 : -1 if past else None], due


def a_clash_that_spreads():
    """Each of half the series is kept apart from the next, and the last from one that's not yet due."""
    names = [longest_name(n) for n in range(100)]
    series = {
        name: {
            "doses": [rule(1000 if n == 50 else 0)],
            "min_days_after": {names[m]: 10 for m in [n - 1, n + 1] if 0 <= m < 100 and {m, n} != {50, 51}},
        }
        for n, name in enumerate(names)
    }
    assert due_today("a clash that spreads", series, [(name, [name]) for name in names]) == names[51:]


def more_choices_of_what_is_due_than_can_be_tried():
    """A dose of the first series today brings its last in time, but the second would hold that up."""
    names = [longest_name(n) for n in range(99)]
    series = {
        name: {"doses": [rule(0)], "min_days_after": spaced_ring(names, n, 1)}
        for n, name in enumerate(names)
    }
    series[names[0]]["doses"] = [rule(0), rule(0, 9) | {"max_age_days": 1008}]
    series[names[0]]["min_days_after"][names[1]] = 9
    series[names[1]]["doses"] = [rule(1000)]
    assert due_today("too many choices", series, [(name, [name]) for name in names]) == names[2:]


for series_count in [20, 50, 100]:
    for card_size in [0, 369]:
        one_clash_among_many_linked_series(series_count, card_size)
a_clash_that_spreads()
more_choices_of_what_is_due_than_can_be_tried()
