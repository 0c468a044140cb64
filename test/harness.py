"""What the scripts share: a server on a real socket, and phones that ask it."""
import contextlib
import datetime
import json
import os
import random
import socket
import subprocess
import time

PORT = int(os.environ["PORT"])
MAX_REQUEST = 4096
WEEK = ["mon", "tue", "wed", "thu", "fri", "sat", "sun"]
EVERY_DAY = {"weekdays": WEEK}
TEN_YEARS = [datetime.date.today() + datetime.timedelta(days=n) for n in range(-1, 3650)]


def rewritten(village):
    """Writes ten years of a village's weekdays as long lists in any order, and as a mix."""
    closed = [day for day in TEN_YEARS if WEEK[day.weekday()] not in village.get("weekdays", [])]
    closed += [day - datetime.timedelta(days=4000) for day in TEN_YEARS]
    listed = {"dates": [str(day) for day in TEN_YEARS], "closed": [str(day) for day in closed]}
    for dates in listed.values():
        random.Random(0).shuffle(dates)
    return {"L1": listed, "L2": listed | {"weekdays": village.get("weekdays", [])[:1]}}


@contextlib.contextmanager
def serving(series, vaccines, max_hold_days=0, village=EVERY_DAY, **other_keys):
    tables = {
        "time_zone": "UTC",
        "max_age_days": 50_000,
        "max_hold_days": max_hold_days,
        "series": series,
        "vaccines": [{"name": name, "components": parts} for name, parts in vaccines],
        "villages": {f"V{n}": village for n in range(1000)} | rewritten(village),
    } | other_keys
    with open("tables.json", "w") as file:
        json.dump(tables, file)

    command = [os.environ["PROGRAM"], "--listen", f"127.0.0.1:{PORT}", "--tables", "tables.json"]
    server = subprocess.Popen(command, stdout=subprocess.PIPE, stderr=subprocess.PIPE)
    try:
        assert server.stdout.readline().startswith(b"listening on"), server.stderr.read()
        yield
    finally:
        server.terminate()
        output, log = server.communicate(timeout=20)
    assert (server.returncode, output, log) == (0, b"", b""), (server.returncode, output, log)
    assert os.listdir() == ["tables.json"]


def send(request, size=MAX_REQUEST):
    phone = socket.socket(socket.AF_INET, socket.SOCK_DGRAM)
    phone.settimeout(60)
    phone.sendto(request.ljust(size).encode(), ("127.0.0.1", PORT))
    return phone


def receive(phone):
    with phone:
        return phone.recv(65_535).decode()


def reply_and_seconds(request):
    began = time.monotonic()
    return receive(send(request)), time.monotonic() - began


def timed(label, request):
    """Asks for V1. However its clinic days are written, the reply is the same and about as quick."""
    reply, seconds = reply_and_seconds(request)
    print(f"{label}: {len(reply)} bytes in {seconds:.3f} s")
    for village in ["L1", "L2"]:
        other_reply, other_seconds = reply_and_seconds(request.replace(" V1 ", f" {village} "))
        assert other_reply == reply.replace(" V1 ", f" {village} "), (label, other_reply)
        assert other_seconds < 5 * seconds + 3, (label, village, seconds, other_seconds)
    return reply


def planned_doses(label, request):
    reply = timed(label, request)
    assert reply.startswith("PLAN 1 "), reply
    return [name for line in reply.splitlines()[2:] for name in line.split()[1:]]


def rule(min_age, min_interval=1):
    return {"min_age_days": min_age, "min_interval_days": min_interval}


def longest_name(n):
    return f"S{n:015}"


def own_vaccines(names):
    return [(name, [name]) for name in names]


def spaced_ring(count, rules_for, min_days=2):
    """Returns names and series, each kept apart from the five on either side, which is the most
    that the tables allow. The nth has `rules_for(n)`. With `min_days` as None, none is kept apart."""
    names = [longest_name(n) for n in range(count)]
    steps = [] if min_days is None else [step for step in range(-5, 6) if step]
    return names, {
        name: rules_for(n) | {"min_days_after": {names[(n + step) % count]: min_days for step in steps}}
        for n, name in enumerate(names)
    }


BLANK_CARD = "CARD 1 V1 999D"

# As many days as fit in a request after one vaccine's name, which is 369. The latest comes first.
MOST_DATES = (MAX_REQUEST - len(f"{BLANK_CARD} {longest_name(0)}")) // len(" YYYY-MM-DD")
LONG_CARD_DATES = [datetime.date.today() - datetime.timedelta(days=5 + n) for n in range(MOST_DATES)]


def long_card(vaccine):
    """Returns the longest request, with a dose of this vaccine on each of those days."""
    return " ".join([BLANK_CARD, vaccine, *map(str, LONG_CARD_DATES)])
