#!/usr/bin/env python3
"""Ranks, releases and reads the longest song allowed, for a large orchestra, on the built server.

It then publishes the longest concert allowed, with that song for every item, and reads a booklet.
Last, it corrects the song for many singers at once.
"""
import pathlib
import sys

sys.path.insert(0, str(pathlib.Path(__file__).resolve().parent / "support"))
from built_server import Client, running

INSTRUMENTS, PHRASES, NOTES, RELEASES, ITEMS, SINGERS = 30, 40, 64, 12, 30, 8
SCALE = ["D4", "Ed4", "F4", "G4", "A4", "Bb4", "C5", "D5"]
PITCHES = [100, 103, 106, 110, 114, 116, 120, 124]


def release_largest_song(director):
    call, timed = director.call, director.timed

    # With the whole keyboard for a range, the most shifts fit, and each has to be tried on everyone.
    everything = {"lowest": "C0", "highest": "B+8"}
    singer = call("singers/add", details={"name": "Dalia", **everything})
    band = [
        call("instruments/add", details={"name": f"Violin {i}", "tones": list(range(24)), **everything})
        for i in range(INSTRUMENTS)
    ]
    song = call("songs/add", heading={"title": "Wasla"})
    notes = " ".join(SCALE * (NOTES // len(SCALE)))
    for i in range(PHRASES):
        phrase = {"label": f"Phrase {i}", "words": "ل" * 300, "notes": notes, "is_sung": True}
        call("phrases/add", song_id=song, details={**phrase, "instrument_ids": band})

    # Each release is a quarter tone below the last, so each gives every phrase another mark.
    for number in range(1, RELEASES + 1):
        options = timed("shifts/options", song_id=song, wanted_singer=singer, wanted_shift=-number)
        assert len(options["ranked"]) == 216 - 24
        assert timed("releases/release", seen=options["chosen"]["choice"], message="") == number
    return song, singer, band[-1]


def publish_longest_concert(director, song, singer):
    concert = director.call("concerts/add", billing={"name": "Marathon", "date": "2027-03-04"})
    for _ in range(ITEMS):
        director.call("concerts/add_item", id=concert, song_id=song, singer_id=singer)
    plan = director.timed("concerts/plan", id=concert)
    assert [slot["on_stands"]["summary"]["number"] for slot in plan["drafted"]] == [RELEASES] * ITEMS
    director.timed("concerts/publish", seen=plan["concert"])
    return concert


def update_every_singer(director, song):
    call, timed = director.call, director.timed
    others = [f"Singer {i}" for i in range(1, SINGERS)]
    for shift, name in enumerate(others):
        singer = call("singers/add", details={"name": name, "lowest": "C0", "highest": "B+8"})
        options = call("shifts/options", song_id=song, wanted_singer=singer, wanted_shift=shift)
        call("releases/release", seen=options["chosen"]["choice"], message="")
    call("phrases/remove", song_id=song, seen=call("phrases/list", song_id=song)[0])
    released = timed("updates/release_all", seen=timed("updates/plan", song_id=song), message="")
    expected = enumerate(["Dalia", *others], start=RELEASES + SINGERS)
    assert [(it["number"], it["singer"]) for it in released] == list(expected)


def check_updated(director, song):
    on_stands = director.call("songs/one", id=song)["on_stands"]
    assert [it["summary"]["shift"] for it in reversed(on_stands)] == [-RELEASES, *range(SINGERS - 1)]
    assert not any(it["is_out_of_date"] for it in on_stands)


def check_part(sheet):
    lines = sheet["marked"]["lines"]
    expected = [pitch - RELEASES for pitch in PITCHES] * (NOTES // len(SCALE))
    assert [[note["pitch"] for note in line["notes"]] for line in lines] == [expected] * PHRASES
    earlier = list(range(RELEASES - 1, 0, -1))
    assert [[mark["since"] for mark in line["marks"]] for line in lines] == [earlier] * PHRASES


with running():
    director = Client("director")
    song, singer, instrument = release_largest_song(director)
    concert = publish_longest_concert(director, song, singer)
with running():
    director = Client("director")
    sheet = director.timed("parts/sheet", song_id=song, singer_id=singer, part_id=instrument)
    check_part(sheet)
    booklet = director.timed("booklets/open", id=concert, only_part=instrument)
    assert [page["sheets"] for page in booklet["pages"]] == [[sheet]] * ITEMS
    update_every_singer(director, song)
with running():
    check_updated(Client("director"), song)
