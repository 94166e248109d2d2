#!/usr/bin/env python3
"""Ranks, releases and reads the longest song allowed, for a large orchestra, on the built server.

It then publishes the longest concert allowed, with that song for every item, and reads a booklet.
Last, it corrects the song for many singers at once.
"""
import pathlib
import sys

sys.path.insert(0, str(pathlib.Path(__file__).resolve().parent / "support"))
from built_server import Client, running
from company import Company

INSTRUMENTS, PHRASES, NOTES, RELEASES, ITEMS, SINGERS = 30, 40, 64, 12, 30, 8
SCALE = ["D4", "Ed4", "F4", "G4", "A4", "Bb4", "C5", "D5"]
PITCHES = [100, 103, 106, 110, 114, 116, 120, 124]

# With the whole keyboard for a range, the most shifts fit, and each has to be tried on everyone.
EVERY_NOTE = {"lowest": "C0", "highest": "B+8"}


def release_largest_song(director):
    company, timed = Company(director), Company(director, is_timed=True)
    singer = company.add_singer("Dalia", **EVERY_NOTE)
    band = [company.add_instrument(f"Violin {i}", **EVERY_NOTE) for i in range(INSTRUMENTS)]
    phrases = {f"Phrase {i}": " ".join(SCALE * (NOTES // len(SCALE))) for i in range(PHRASES)}
    song = company.add_song("Wasla", phrases, band, words="ل" * 300, is_sung=True)

    # Each release is a quarter tone below the last, so each gives every phrase another mark.
    for number in range(1, RELEASES + 1):
        options = timed.preview(song, singer, -number)
        assert len(options["ranked"]) == 216 - 24
        assert timed.release_previewed(options) == number
    return song, singer, band[-1]


def publish_longest_concert(director, song, singer):
    concert = Company(director).draft_concert("Marathon", [(song, singer)] * ITEMS)
    Company(director, is_timed=True).publish(concert)
    drafted = director.call("concerts/plan", id=concert)["drafted"]
    assert [slot["on_stands"]["summary"]["number"] for slot in drafted] == [RELEASES] * ITEMS
    return concert


def update_every_singer(director, song):
    company, call, timed = Company(director), director.call, director.timed
    others = [f"Singer {i}" for i in range(1, SINGERS)]
    for shift, name in enumerate(others):
        company.release(song, company.add_singer(name, **EVERY_NOTE), shift)
    call("phrases/remove", song_id=song, seen=call("phrases/list", song_id=song)[0])
    released = timed("updates/release_all", seen=timed("updates/plan", song_id=song), message="")
    expected = enumerate(["Dalia", *others], start=RELEASES + SINGERS)
    assert [(it["number"], it["singer"]) for it in released] == list(expected)


def check_updated(director, song):
    on_stands = director.call("songs/one", id=song)["on_stands"]
    assert [it["summary"]["shift"] for it in reversed(on_stands)] == [-RELEASES, *range(SINGERS - 1)]
    assert not any(it["is_out_of_date"] for it in on_stands)


def check_part(sheet):
    lines = sheet["marked"]["lines"]
    expected = [pitch - RELEASES for pitch in PITCHES] * (NOTES // len(SCALE))
    assert [[note["pitch"] for note in line["notes"]] for line in lines] == [expected] * PHRASES
    earlier = list(range(RELEASES - 1, 0, -1))
    assert [[mark["since"] for mark in line["marks"]] for line in lines] == [earlier] * PHRASES


with running():
    director = Client("director")
    song, singer, instrument = release_largest_song(director)
    concert = publish_longest_concert(director, song, singer)
with running():
    director = Client("director")
    sheet = director.timed("parts/sheet", song_id=song, singer_id=singer, part_id=instrument)
    check_part(sheet)
    booklet = director.timed("booklets/open", id=concert, only_part=instrument)
    assert [page["sheets"] for page in booklet["pages"]] == [[sheet]] * ITEMS
    update_every_singer(director, song)
with running():
    check_updated(Client("director"), song)
