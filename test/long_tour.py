#!/usr/bin/env python3
"""Plays a long tour with a large cast on the built server, and checks the books against its own sums."""
import http.cookiejar
import json
import os
import random
import subprocess
import tempfile
import time
import urllib.error
import urllib.request
from collections import Counter
from datetime import date, timedelta
from decimal import Decimal

CAST_SIZE, CITY_COUNT = 61, 150
URL = os.environ["URL"]
browser = urllib.request.build_opener(
    urllib.request.ProxyHandler({}), urllib.request.HTTPCookieProcessor(http.cookiejar.CookieJar())
)


def call(export, **arguments):
    headers = {"content-type": "application/json", "origin": URL}
    request = urllib.request.Request(f"{URL}/_calls/{export}", json.dumps(arguments).encode(), headers)
    try:
        return json.load(browser.open(request, timeout=30), parse_float=Decimal)
    except urllib.error.HTTPError as refusal:
        raise SystemExit(f"{export} got {refusal.code}: {refusal.read().decode()}")


def wait_for_server():
    for _ in range(300):
        try:
            return browser.open(f"{URL}/healthz", timeout=5)
        except OSError:
            time.sleep(0.1)
    raise SystemExit("the server didn't start")


def play_city(week, cents, nights, rearrange=lambda rooms, check_in: (rooms, {})):
    """Takes a city from its announcement to its bill, and returns its rooms."""
    check_in = date(2027, 1, 4) + timedelta(weeks=week)
    stay = {"city": f"City {week}", "hotel": "", "check_in": str(check_in), "nights": nights, "price": cents / 100}
    city_id = call("cities/add", stay=stay)
    call("cities/lock", id=city_id, seen=call("tour/city", id=city_id)["choices"])
    rooms, part_stays = rearrange(call("rooming/sheet", id=city_id)["suggested"], check_in)
    call("rooming/save", id=city_id, seen=[], entries=rooms, part_stays=part_stays)
    call("cities/bill", id=city_id, revision=call("tour/city", id=city_id)["revision"])
    return rooms


def as_relay(rooms, check_in):
    """Puts everyone in one room. One stays throughout, and the rest take the other bed for 6 nights each."""
    people = [person for room in rooms for person in room["people"]]
    days = [str(check_in + timedelta(days=6 * turn)) for turn in range(len(people))]
    part_stays = {person: {"check_in": a, "check_out": b} for person, a, b in zip(people[1:], days, days[1:])}
    return [{"people": people}], part_stays


def billed_cents():
    return [account["totals"]["billed"] * 100 for account in call("ledger/accounts")]


def play_longest_stay():
    before = billed_cents()
    play_city(CITY_COUNT, 999_999, 365, as_relay)
    *relay, throughout = sorted(now - was for now, was in zip(billed_cents(), before))
    rate = 999_999 * 365 // (365 + 6 * len(relay))
    assert sum(relay) + throughout == 999_999 * 365, "the part stays don't add up"
    assert all(6 * rate <= cents <= 6 * (rate + 1) for cents in relay), "a part stay isn't at the sharers' rate"


def play_most_hand_overs():
    """Asks for a suggestion for a year in which all but one are in hand-overs, and that one has had most turns."""
    line = call("luck/line")
    *people, alone = [entry["id"] for entry in line]
    assert line[0]["turns"] < line[-1]["turns"], "everyone has had equal turns"
    stay = {"city": "Last", "hotel": "", "check_in": "2032-01-01", "nights": 365, "price": 100}
    city_id = call("cities/add", stay=stay)
    call("cities/lock", id=city_id, seen=call("tour/city", id=city_id)["choices"])
    rooms = [people[at : at + 3] for at in range(0, len(people), 3)]
    part_stays = {room[1]: {"check_out": "2032-07-01"} for room in rooms}
    part_stays |= {room[2]: {"check_in": "2032-07-01"} for room in rooms}

    board = [{"people": room} for room in rooms + [[alone]]]
    suggested = call("rooming/suggest", id=city_id, board=board, part_stays=part_stays)
    swapped = [[alone] + rooms[0][1:]] + rooms[1:] + [[people[0]], []]
    assert [room["people"] for room in suggested] == swapped, "the first in line didn't get the lucky room"


def play_tour():
    call("account/sign_in", email="admin@example.com", password="a-long-password")
    for number in range(CAST_SIZE):
        call("people/invite", name=f"Performer {number}", email=f"p{number}@example.com", role="performer")

    dice, hotel_cents, all_nights, turns = random.Random(1), 0, 0, Counter()
    for week in range(CITY_COUNT):
        cents, nights = dice.randint(8_000, 40_000), dice.randint(1, 7)
        rooms = play_city(week, cents, nights)
        hotel_cents += cents * nights * (CAST_SIZE + 1) // 2
        all_nights += nights
        turns.update(room["people"][0] for room in rooms if len(room["people"]) == 1)

    bills = billed_cents()
    assert len(bills) == CAST_SIZE and sum(bills) == hotel_cents, "the bills don't add up"
    assert max(bills) - min(bills) <= all_nights, "two sharers differ by over a cent a night"
    assert len(turns) == CAST_SIZE and set(turns.values()) == {2, 3}, "the lucky room didn't go round"


with tempfile.TemporaryDirectory() as folder:
    settings = {
        "DATA": f"{folder}/data",
        "SMTP": "log",
        "ADMIN_EMAIL": "admin@example.com",
        "ADMIN_PASSWORD": "a-long-password",
    }
    server = subprocess.Popen(
        [os.environ["PROGRAM"]], env=os.environ | settings, stdout=subprocess.DEVNULL, stderr=subprocess.DEVNULL
    )
    try:
        wait_for_server()
        play_tour()
        play_longest_stay()
        play_most_hand_overs()
    finally:
        server.terminate()
        server.wait()
