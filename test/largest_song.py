#!/usr/bin/env python3
"""Ranks, releases and reads the longest song allowed, for a large orchestra, on the built server."""
import json
import os
import subprocess
import time
import urllib.error
import urllib.request

URL = os.environ["URL"]
EMAIL, PASSWORD = "director@example.com", "a-long-test-password"
INSTRUMENTS, PHRASES, NOTES, RELEASES = 30, 40, 64, 12
SCALE = ["D4", "Ed4", "F4", "G4", "A4", "Bb4", "C5", "D5"]
PITCHES = [100, 103, 106, 110, 114, 116, 120, 124]

browser = urllib.request.build_opener(urllib.request.HTTPCookieProcessor())


def call(name, **arguments):
    headers = {"Content-Type": "application/json", "Origin": URL}
    request = urllib.request.Request(f"{URL}/_calls/{name}", json.dumps(arguments).encode(), headers)
    try:
        return json.load(browser.open(request, timeout=30))
    except urllib.error.HTTPError as refusal:
        raise SystemExit(f"{name} got {refusal.code}: {refusal.read().decode()}")


def timed(name, **arguments):
    began = time.monotonic()
    reply = call(name, **arguments)
    print(f"{name} took {time.monotonic() - began:.2f} s")
    return reply


def start():
    settings = {"ADMIN_EMAIL": EMAIL, "ADMIN_PASSWORD": PASSWORD}
    server = subprocess.Popen([os.environ["PROGRAM"]], env=os.environ | settings)
    for _ in range(300):
        try:
            urllib.request.urlopen(f"{URL}/healthz", timeout=5)
            return server
        except OSError:
            time.sleep(0.1)
    server.kill()
    raise SystemExit("the server didn't start")


def release_largest_song():
    call("account/sign_in", email=EMAIL, password=PASSWORD)

    # With the whole keyboard for a range, the most shifts fit, and each has to be tried on everyone.
    everything = {"lowest": "C0", "highest": "B+8"}
    singer = call("singers/add", details={"name": "Dalia", **everything})
    band = [
        call("instruments/add", details={"name": f"Violin {i}", "tones": list(range(24)), **everything})
        for i in range(INSTRUMENTS)
    ]
    song = call("songs/add", heading={"title": "Wasla"})
    notes = " ".join(SCALE * (NOTES // len(SCALE)))
    for i in range(PHRASES):
        phrase = {"label": f"Phrase {i}", "words": "ل" * 300, "notes": notes, "is_sung": True}
        call("phrases/add", song_id=song, details={**phrase, "instrument_ids": band})

    # Each release is a quarter tone below the last, so each gives every phrase another mark.
    for number in range(1, RELEASES + 1):
        options = timed("shifts/options", song_id=song, wanted_singer=singer, wanted_shift=-number)
        assert len(options["ranked"]) == 216 - 24
        assert timed("releases/release", seen=options["chosen"]["choice"], message="") == number
    return song, singer, band[-1]


def check_part(song, singer, instrument):
    lines = timed("parts/sheet", song_id=song, singer_id=singer, part_id=instrument)["marked"]["lines"]
    expected = [pitch - RELEASES for pitch in PITCHES] * (NOTES // len(SCALE))
    assert [[note["pitch"] for note in line["notes"]] for line in lines] == [expected] * PHRASES
    earlier = list(range(RELEASES - 1, 0, -1))
    assert [[mark["since"] for mark in line["marks"]] for line in lines] == [earlier] * PHRASES


server = start()
try:
    song, singer, instrument = release_largest_song()
    server.kill()
    server.wait()
    server = start()
    check_part(song, singer, instrument)
finally:
    server.kill()
