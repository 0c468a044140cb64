#!/usr/bin/env python3
"""Runs the built server on a real socket, with the largest tables and requests that it allows."""
import contextlib
import datetime
import json
import os
import random
import socket
import subprocess
import time

PORT = int(os.environ["PORT"])
MAX_REQUEST = 4096
WEEK = ["mon", "tue", "wed", "thu", "fri", "sat", "sun"]
EVERY_DAY = {"weekdays": WEEK}
NOT_TODAY = {"weekdays": [WEEK[(datetime.date.today().weekday() + n) % 7] for n in range(2, 6)]}
TEN_YEARS = [datetime.date.today() + datetime.timedelta(days=n) for n in range(-1, 3650)]


def rewritten(village):
    """Writes ten years of a village's weekdays as long lists in any order, and as a mix."""
    closed = [day for day in TEN_YEARS if WEEK[day.weekday()] not in village.get("weekdays", [])]
    closed += [day - datetime.timedelta(days=4000) for day in TEN_YEARS]
    listed = {"dates": [str(day) for day in TEN_YEARS], "closed": [str(day) for day in closed]}
    for dates in listed.values():
        random.Random(0).shuffle(dates)
    return {"L1": listed, "L2": listed | {"weekdays": village.get("weekdays", [])[:1]}}


@contextlib.contextmanager
def serving(series, vaccines, max_hold_days=0, village=EVERY_DAY):
    tables = {
        "time_zone": "UTC",
        "max_age_days": 50_000,
        "max_hold_days": max_hold_days,
        "series": series,
        "vaccines": [{"name": name, "components": parts} for name, parts in vaccines],
        "villages": {f"V{n}": village for n in range(1000)} | rewritten(village),
    }
    with open("tables.json", "w") as file:
        json.dump(tables, file)

    command = [os.environ["PROGRAM"], "--listen", f"127.0.0.1:{PORT}", "--tables", "tables.json"]
    server = subprocess.Popen(command, stdout=subprocess.PIPE, stderr=subprocess.PIPE)
    try:
        assert server.stdout.readline().startswith(b"listening on"), server.stderr.read()
        yield
    finally:
        server.terminate()
        output, log = server.communicate(timeout=20)
    assert (server.returncode, output, log) == (0, b"", b""), (server.returncode, output, log)
    assert os.listdir() == ["tables.json"]


def send(request, size=MAX_REQUEST):
    phone = socket.socket(socket.AF_INET, socket.SOCK_DGRAM)
    phone.settimeout(60)
    phone.sendto(request.ljust(size).encode(), ("127.0.0.1", PORT))
    return phone


def receive(phone):
    with phone:
        return phone.recv(65_535).decode()


def reply_and_seconds(request):
    began = time.monotonic()
    return receive(send(request)), time.monotonic() - began


def timed(label, request):
    """Asks for V1. However its clinic days are written, the reply is the same and about as quick."""
    reply, seconds = reply_and_seconds(request)
    print(f"{label}: {len(reply)} bytes in {seconds:.3f} s")
    for village in ["L1", "L2"]:
        other_reply, other_seconds = reply_and_seconds(request.replace(" V1 ", f" {village} "))
        assert other_reply == reply.replace(" V1 ", f" {village} "), (label, other_reply)
        assert other_seconds < 5 * seconds + 3, (label, village, seconds, other_seconds)
    return reply


def planned_doses(label, request):
    reply = timed(label, request)
    assert reply.startswith("PLAN 1 "), reply
    return [name for line in reply.splitlines()[2:] for name in line.split()[1:]]


def rule(min_age, min_interval=1):
    return {"min_age_days": min_age, "min_interval_days": min_interval}


def longest_name(n):
    return f"S{n:015}"


def spaced_ring(names, n, min_days):
    return {names[(n + step) % len(names)]: min_days for step in range(-5, 6) if step}


def many_phones_and_an_oversized_request():
    with serving({"A": {"doses": [rule(0)]}}, [("A", ["A"])]):
        phones = [send(f"CARD {n} V{n} {n}D", 100) for n in range(100)]
        for n, phone in enumerate(phones):
            words = receive(phone).split()
            assert words[:2] + words[3:9] == f"PLAN {n} V{n} age {n} days DUE A".split(), words
        assert receive(send("CARD 1 V1 0D", 65_507)) == "ERROR 1 over 4096 bytes\n"


def largest_tables(series_count, max_hold_days, card_size):
    """Has 100 doses and 100 vaccines, with as many components and spacing rules as can be."""
    names = [longest_name(n) for n in range(series_count)]
    series = {
        name: {
            "doses": [rule(1000 + 3 * n, 40 + n)] * (100 // series_count),
            "extra": rule(0),
            "min_days_after": spaced_ring(names, n, 2),
        }
        for n, name in enumerate(names)
    }
    series[names[0]]["doses"] = [rule(0)] * (100 // series_count)
    vaccines = [(name, [name]) for name in names]
    vaccines += [(longest_name(n), names[-10:]) for n in range(series_count, 100)]

    past = [datetime.date.today() - datetime.timedelta(days=5 + n) for n in range(card_size)]
    card = " ".join([names[0], *map(str, past)]) if past else ""
    with serving(series, vaccines, max_hold_days):
        label = f"{series_count} series, hold {max_hold_days}, {card_size} on the card"
        doses = planned_doses(label, f"CARD 1 V1 999D {card}")
        components = dict(vaccines)
        for name in names[1 if past else 0 :]:
            assert sum(name in components[dose] for dose in doses) >= 100 // series_count, name


def largest_tables_with_spoiling_doses(is_spaced):
    """Has 16 pairs, in which the second's own vaccine is allowed first and would spoil the first."""
    names = [longest_name(n) for n in range(32)]
    series = {
        name: {
            "doses": [rule(1000 if n % 2 else 1010 + n, 30)] * 3,
            "min_days_after": spaced_ring(names, n, 2) if is_spaced else {},
        }
        for n, name in enumerate(names)
    }
    pairs = [(names[n], names[n : n + 2]) for n in range(0, 32, 2)]
    singles = [(longest_name(n), [names[2 * (n % 16) + 1]]) for n in range(32, 116)]
    with serving(series, singles + pairs, 50_000):
        doses = planned_doses(f"spoiling doses, spaced {is_spaced}", "CARD 1 V1 999D")
        assert sorted(doses) == sorted(3 * [name for name, _ in pairs]), doses


def a_search_that_gives_up():
    """The last two series share a vaccine and no day, which shows only after all the other doses."""
    names = [longest_name(n) for n in range(50)]
    series = {
        name: {"doses": [rule(1000 + n, 20)] * 2, "min_days_after": spaced_ring(names, n, 2)}
        for n, name in enumerate(names)
    }
    series[names[0]] |= {"doses": [rule(0)], "extra": rule(0)}
    for name in names[38:48]:
        series[name]["extra"] = rule(0)
    series[names[48]]["doses"] = [rule(2001)]
    series[names[49]]["doses"] = [rule(2000) | {"max_age_days": 2000}]
    vaccines = [(name, [name]) for name in names[:48]] + [(names[49], names[48:])]
    vaccines += [(longest_name(n), names[38:48]) for n in range(50, 101)]
    past = [datetime.date.today() - datetime.timedelta(days=5 + n) for n in range(369)]
    with serving(series, vaccines, 50_000):
        reply = timed("giving up", " ".join(["CARD 1 V1 999D", names[0], *map(str, past)]))
        assert reply == f"REFER 1 see a clinician: no way was found to finish {names[48]}\n", reply


def more_trades_than_can_be_tried():
    """Each of 99 linked series could be cut short, but none can come in time with the first."""
    names = [longest_name(n) for n in range(100)]
    series = {
        name: {"doses": [rule(1000) | {"max_age_days": 1001}], "min_days_after": spaced_ring(names, n, 2)}
        for n, name in enumerate(names)
    }
    series[names[0]]["doses"] = [rule(2000)]
    with serving(series, [(name, [names[0], name]) for name in names[1:]]):
        reply = timed("too many trades", "CARD 1 V1 999D")
        assert reply == f"REFER 1 see a clinician: no way was found to finish {names[0]}\n", reply


def a_year_of_birthdays_to_try():
    """The first series' second dose comes after the last clinic day, in time for some birthdays."""
    names = [longest_name(n) for n in range(50)]
    series = {
        name: {"doses": [rule(1000 + 3 * n, 40 + n)] * 2, "min_days_after": spaced_ring(names, n, 2)}
        for n, name in enumerate(names)
    }
    series[names[0]]["doses"] = [rule(0), rule(0, 100) | {"max_age_days": 1100}]
    with serving(series, [(name, [name]) for name in names], village={}):
        reply = timed("a year of birthdays", "CARD 1 V1 2Y")
        assert reply.startswith(f"REFER 1 see a clinician: {names[0]} can't be judged"), reply


def a_long_search_in_small_tables():
    """IPV comes only in HEXA, and its last dose is due when the child is too old for HIB."""
    series = {
        "DTP": {"doses": [rule(age, 28) | {"max_age_days": 2555} for age in [42, 70, 98, 365, 1460]]},
        "HEPB": {"doses": [rule(0), rule(28, 28), rule(70, 56)], "extra": rule(0, 28)},
        "HIB": {"doses": [rule(age, 28) | {"max_age_days": 730} for age in [42, 70, 98, 365]]},
        "IPV": {"doses": [rule(age, 28) for age in [42, 70, 98, 1460]]},
    }
    vaccines = [("HEXA", list(series)), ("PENTA", ["DTP", "HEPB", "HIB"])]
    vaccines += [(name, [name]) for name in ["DTP", "HEPB", "HIB"]]
    series["DTP"]["extra"] = rule(98, 28)
    series["HIB"]["extra"] = rule(0, 28) | {"max_age_days": 730}
    with serving(series, vaccines, village={"weekdays": WEEK[:5]}):
        reply = timed("four ordinary series", "CARD 1 V1 35D")
        assert reply == "REFER 1 see a clinician: no way was found to finish IPV\n", reply


def due_today(label, series, vaccines, card=""):
    with serving(series, vaccines, village=NOT_TODAY):
        reply = timed(label, f"CARD 1 V1 999D {card}")
        assert reply.startswith("PLAN 1 "), reply
        return reply.splitlines()[1].split()[1:]


def one_clash_among_many_linked_series(series_count, card_size):
    """The first series isn't allowed until tomorrow, and has to come ten days after the second."""
    names = [longest_name(n) for n in range(series_count)]
    series = {
        name: {
            "doses": [rule(0, 40 + 7 * n)] * (100 // series_count),
            "extra": rule(0),
            "min_days_after": spaced_ring(names, n, 1),
        }
        for n, name in enumerate(names)
    }
    series[names[-1]]["doses"] = [rule(0)]
    series[names[0]]["doses"] = [rule(1000)]
    series[names[0]]["min_days_after"][names[1]] = 10
    past = [datetime.date.today() - datetime.timedelta(days=5 + n) for n in range(card_size)]
    card = " ".join([names[-1], *map(str, past)]) if past else ""
    label = f"a clash in {series_count} series, {card_size} on the card"
    due = due_today(label, series, [(name, [name]) for name in names], card)
    assert due == names[2 : -1 if past else None], due


def a_clash_that_spreads():
    """Each of half the series is kept apart from the next, and the last from one that's not yet due."""
    names = [longest_name(n) for n in range(100)]
    series = {
        name: {
            "doses": [rule(1000 if n == 50 else 0)],
            "min_days_after": {names[m]: 10 for m in [n - 1, n + 1] if 0 <= m < 100 and {m, n} != {50, 51}},
        }
        for n, name in enumerate(names)
    }
    assert due_today("a clash that spreads", series, [(name, [name]) for name in names]) == names[51:]


def more_choices_of_what_is_due_than_can_be_tried():
    """A dose of the first series today brings its last in time, but the second would hold that up."""
    names = [longest_name(n) for n in range(99)]
    series = {
        name: {"doses": [rule(0)], "min_days_after": spaced_ring(names, n, 1)}
        for n, name in enumerate(names)
    }
    series[names[0]]["doses"] = [rule(0), rule(0, 9) | {"max_age_days": 1008}]
    series[names[0]]["min_days_after"][names[1]] = 9
    series[names[1]]["doses"] = [rule(1000)]
    assert due_today("too many choices", series, [(name, [name]) for name in names]) == names[2:]


many_phones_and_an_oversized_request()
for series_count in [20, 50, 100]:
    for card_size in [0, 369]:
        one_clash_among_many_linked_series(series_count, card_size)
a_clash_that_spreads()
more_choices_of_what_is_due_than_can_be_tried()
a_long_search_in_small_tables()
a_year_of_birthdays_to_try()
more_trades_than_can_be_tried()
for is_spaced in [False, True]:
    largest_tables_with_spoiling_doses(is_spaced)
a_search_that_gives_up()
for series_count in [20, 50, 100]:
    for max_hold_days in [0, 14, 50_000]:
        for card_size in [0, 369]:
            largest_tables(series_count, max_hold_days, card_size)
