#!/usr/bin/env python3
"""Runs the built server for a PLAN or a REFER, with many phones, the largest tables and requests
that it allows, and searches that reach their limits."""
from harness import (
    BLANK_CARD, LONG_CARD_DATES, WEEK, long_card, longest_name, own_vaccines, planned_doses, receive,
    rule, send, serving, spaced_ring, timed,
)


def many_phones_and_an_oversized_request():
    with serving({"A": {"doses": [rule(0)]}}, [("A", ["A"])]):
        phones = [send(f"CARD {n} V{n} {n}D", 100) for n in range(100)]
        for n, phone in enumerate(phones):
            words = receive(phone).split()
            assert words[:2] + words[3:9] == f"PLAN {n} V{n} age {n} days DUE A".split(), words
        assert receive(send("CARD 1 V1 0D", 65_507)) == "ERROR 1 over 4096 bytes\n"


def largest_tables(series_count, max_hold_days, has_long_card):
    """Has 100 doses and 100 vaccines, with as many components and spacing rules as can be."""
    names, series = spaced_ring(
        series_count,
        lambda n: {"doses": [rule(1000 + 3 * n, 40 + n)] * (100 // series_count), "extra": rule(0)},
    )
    series[names[0]]["doses"] = [rule(0)] * (100 // series_count)
    vaccines = own_vaccines(names)
    vaccines += [(longest_name(n), names[-10:]) for n in range(series_count, 100)]

    request = long_card(names[0]) if has_long_card else BLANK_CARD
    with serving(series, vaccines, max_hold_days):
        label = f"{series_count} series, hold {max_hold_days}, long card {has_long_card}"
        doses = planned_doses(label, request)
        components = dict(vaccines)
        for name in names[1 if has_long_card else 0 :]:
            assert sum(name in components[dose] for dose in doses) >= 100 // series_count, name


def the_longest_card_of_early_doses():
    """Each dose is a week short of its interval, in tables with 100 spaced series."""
    names, series = spaced_ring(100, lambda n: {"doses": [rule(0)], "extra": rule(0, 8)})
    vaccines = own_vaccines(names)
    request = long_card(names[0])
    with serving(series, vaccines, grace_days=7):
        assert planned_doses("a long card within the grace", request) == names[1:]
    with serving(series, vaccines, grace_days=6):
        reply = timed("a long card past the grace", request)
        second = LONG_CARD_DATES[-2]
        assert reply.startswith(f"REFER 1 see a clinician: {names[0]} on {second} was too soon"), reply


def largest_tables_with_spoiling_doses(is_spaced):
    """Has 16 pairs, in which the second's own vaccine is allowed first and would spoil the first."""
    names, series = spaced_ring(
        32, lambda n: {"doses": [rule(1000 if n % 2 else 1010 + n, 30)] * 3}, 2 if is_spaced else None
    )
    pairs = [(names[n], names[n : n + 2]) for n in range(0, 32, 2)]
    singles = [(longest_name(n), [names[2 * (n % 16) + 1]]) for n in range(32, 116)]
    with serving(series, singles + pairs, 50_000):
        doses = planned_doses(f"spoiling doses, spaced {is_spaced}", BLANK_CARD)
        assert sorted(doses) == sorted(3 * [name for name, _ in pairs]), doses


def more_waits_than_can_be_tried(is_spaced):
    """In each of 33 pairs, a single vaccine would put off the pair's. Only one wait saves a visit."""
    names, series = spaced_ring(
        66, lambda n: {"doses": [rule(1010 if n % 2 else 0)]}, 1 if is_spaced else None
    )
    series[names[0]]["extra"] = rule(0, 28)
    series["NOW"] = {"doses": [rule(0)]}
    pairs = [(f"P{n}", names[n : n + 2]) for n in range(0, 66, 2)]
    with serving(series, pairs + own_vaccines(name for name in series if name != names[1]), 14):
        doses = planned_doses(f"too many waits, spaced {is_spaced}", BLANK_CARD)
        assert [dose for dose in doses if dose.startswith("P")] == ["P0"] and names[0] not in doses, doses


def a_late_dead_end(is_hidden):
    """The last two series have a day each, after all the other doses. If they share a vaccine, the
    search sees that at once. If they're kept apart, it gives up."""
    names, series = spaced_ring(50, lambda n: {"doses": [rule(1000 + n, 20)] * 2})
    series[names[0]] |= {"doses": [rule(0)], "extra": rule(0)}
    for name in names[38:48]:
        series[name]["extra"] = rule(0)
    series[names[48]]["doses"] = [rule(2001)]
    series[names[49]]["doses"] = [rule(2000) | {"max_age_days": 2000}]
    vaccines = own_vaccines(names[:48]) + [(names[49], names[48:])]
    vaccines += [(longest_name(n), names[38:48]) for n in range(50, 101)]
    if is_hidden:
        series[names[48]]["doses"] = [rule(2001) | {"max_age_days": 2001}]
        vaccines[48:50] = own_vaccines(names[48:])
    with serving(series, vaccines, 50_000):
        reply = timed(f"a late dead end, hidden {is_hidden}", long_card(names[0]))
        assert reply == f"REFER 1 see a clinician: no way was found to finish {names[48]}\n", reply


def more_trades_than_can_be_tried():
    """Each of 99 linked series could be cut short, but none can come in time with the first."""
    names, series = spaced_ring(100, lambda n: {"doses": [rule(1000) | {"max_age_days": 1001}]})
    series[names[0]]["doses"] = [rule(2000)]
    with serving(series, [(name, [names[0], name]) for name in names[1:]]):
        reply = timed("too many trades", BLANK_CARD)
        assert reply == f"REFER 1 see a clinician: no way was found to finish {names[0]}\n", reply


def a_year_of_birthdays_to_try():
    """The first series' second dose comes after the last clinic day, in time for some birthdays."""
    names, series = spaced_ring(50, lambda n: {"doses": [rule(1000 + 3 * n, 40 + n)] * 2})
    series[names[0]]["doses"] = [rule(0), rule(0, 100) | {"max_age_days": 1100}]
    with serving(series, own_vaccines(names), village={}):
        reply = timed("a year of birthdays", "CARD 1 V1 2Y")
        assert reply.startswith(f"REFER 1 see a clinician: {names[0]} can't be judged"), reply


def a_dead_end_in_small_tables():
    """IPV comes only in HEXA, and its last dose is due when the child is too old for HIB."""
    series = {
        "DTP": {"doses": [rule(age, 28) | {"max_age_days": 2555} for age in [42, 70, 98, 365, 1460]]},
        "HEPB": {"doses": [rule(0), rule(28, 28), rule(70, 56)], "extra": rule(0, 28)},
        "HIB": {"doses": [rule(age, 28) | {"max_age_days": 730} for age in [42, 70, 98, 365]]},
        "IPV": {"doses": [rule(age, 28) for age in [42, 70, 98, 1460]]},
    }
    vaccines = [("HEXA", list(series)), ("PENTA", ["DTP", "HEPB", "HIB"])]
    vaccines += [(name, [name]) for name in ["DTP", "HEPB", "HIB"]]
    series["DTP"]["extra"] = rule(98, 28)
    series["HIB"]["extra"] = rule(0, 28) | {"max_age_days": 730}
    with serving(series, vaccines, village={"weekdays": WEEK[:5]}):
        reply = timed("four ordinary series", "CARD 1 V1 35D")
        assert reply == "REFER 1 see a clinician: no way was found to finish IPV\n", reply


many_phones_and_an_oversized_request()
a_dead_end_in_small_tables()
a_year_of_birthdays_to_try()
more_trades_than_can_be_tried()
the_longest_card_of_early_doses()
for is_spaced in [False, True]:
    largest_tables_with_spoiling_doses(is_spaced)
    more_waits_than_can_be_tried(is_spaced)
for is_hidden in [False, True]:
    a_late_dead_end(is_hidden)
for series_count in [20, 50, 100]:
    for max_hold_days in [0, 14, 50_000]:
        for has_long_card in [False, True]:
            largest_tables(series_count, max_hold_days, has_long_card)
