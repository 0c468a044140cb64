#!/usr/bin/env python3
"""Runs the built server with partial plans, on many hard groups and on the largest tables."""
from harness import (
    BLANK_CARD, long_card, longest_name, own_vaccines, reply_and_seconds, rule, serving, spaced_ring,
    timed,
)


def hard_groups(count, size, min_age, max_age):
    """In each group, any series could be cut short, but none can come in time with the first."""
    series, vaccines = {}, []
    for group in range(count):
        first, *others = [f"G{group}-{n}" for n in range(size)]
        series[first] = {"doses": [rule(2000)]}
        series |= {name: {"doses": [rule(min_age) | {"max_age_days": max_age}]} for name in others}
        vaccines += [(name, [first, name]) for name in others]
    return series, vaccines


def ask_with_hard_groups(count, size):
    series, vaccines = hard_groups(count, size, 1000, 1001)
    series["EASY"] = {"doses": [rule(0)]}
    with serving(series, vaccines + [("EASY", ["EASY"])], partial_plans=True):
        reply, seconds = reply_and_seconds(BLANK_CARD)
        print(f"{count} hard groups of {size}: {seconds:.3f} s")
        return reply.splitlines(), seconds


def hard_groups_share_a_limit_on_their_steps():
    """The search gives up on a group of 19 series, and gets to the end of a group of 12."""
    lines, seconds_for_one = ask_with_hard_groups(1, 19)
    assert lines[1].endswith(" G0-18 see a clinician: no way was found to finish G0-0"), lines
    assert lines[2] == "DUE EASY", lines

    lines, seconds = ask_with_hard_groups(5, 19)
    assert lines == ["REFER 1 see a clinician: no way was found to finish G0-0"], lines
    assert seconds < 2 * seconds_for_one + 2, (seconds, seconds_for_one)

    lines, _ = ask_with_hard_groups(8, 12)
    assert [line.split()[-1] for line in lines[1:10]] == [f"G{n}-0" for n in range(8)] + ["EASY"], lines


def hard_groups_share_the_steps_for_trying_birthdays(count, size):
    """No birthday would finish a hard group. Most would finish A and B, though the age in years can't."""
    series, vaccines = hard_groups(count, size, 1100, 1600)
    series |= {"A": {"doses": [rule(1100)]}, "B": {"doses": [rule(0) | {"max_age_days": 1200}]}}
    series["EASY"] = {"doses": [rule(0)]}
    with serving(series, vaccines + [("AB", ["A", "B"]), ("EASY", ["EASY"])], partial_plans=True):
        _, seconds_for_one = reply_and_seconds(BLANK_CARD)
        reply, seconds = reply_and_seconds("CARD 1 V1 2Y")
    print(f"a year of birthdays for {count} hard groups of {size}: {seconds:.3f} s")
    lines = reply.splitlines()
    assert all(line.endswith(f"to finish G{n}-0") for n, line in enumerate(lines[1 : count + 1])), lines
    assert lines[count + 1].startswith("REFER A B see a clinician: A can't be judged"), lines
    assert seconds < 10 * seconds_for_one + 5, (seconds, seconds_for_one)


def the_most_groups_and_the_most_doubts():
    names = [longest_name(n) for n in range(99)] + ["A"]
    series = {name: {"doses": [rule(0)]} for name in names}
    with serving(series, own_vaccines(names), partial_plans=True):
        lines = timed("99 doubts", " ".join([BLANK_CARD, *names[:-1]])).splitlines()
        referred = [f"REFER {name} see a clinician: {name} has no date" for name in names]
        assert lines[1:101] == referred[:-1] + ["DUE A"], lines

        lines = timed("2,040 doses with no date", BLANK_CARD + " A" * 2040).splitlines()
        assert lines[1:3] == [referred[-1], " ".join(["DUE", *names[:-1]])], lines


def one_doubt_beside_the_largest_group(series_count):
    names, series = spaced_ring(
        series_count,
        lambda n: {"doses": [rule(1000 + 3 * n, 40 + n)] * (99 // series_count), "extra": rule(0)},
    )
    series[names[0]]["doses"] = [rule(0)]
    vaccines = own_vaccines(names)
    vaccines += [(longest_name(n), names[-10:]) for n in range(series_count, 99)]
    request = long_card(names[0])
    with serving(series, vaccines, 14):
        alone, _ = reply_and_seconds(request)

    series["A"] = {"doses": [rule(0)]}
    with serving(series, vaccines + [("A", ["A"])], 14, partial_plans=True):
        reply = timed(f"a doubt beside {series_count} series", request + " A")
        assert reply.splitlines()[1:] == ["REFER A see a clinician: A has no date"] + alone.splitlines()[1:]


hard_groups_share_a_limit_on_their_steps()
for count, size in [(1, 19), (8, 12)]:
    hard_groups_share_the_steps_for_trying_birthdays(count, size)
the_most_groups_and_the_most_doubts()
for series_count in [33, 99]:
    one_doubt_beside_the_largest_group(series_count)
