#!/usr/bin/env python3
"""Opens a book that was saved when a song had just one release on the stands.

In books/one_release_a_song, Karim's release 2 of Layali has replaced Dalia's release 1, and Omar,
who plays the oud, has confirmed 2. Sabah's only release, for Karim, has been withdrawn.
"""
import pathlib
import shutil
import sys

HERE = pathlib.Path(__file__).resolve().parent
sys.path.insert(0, str(HERE / "support"))
from built_server import Client, running
from company import Company


def list_of(musician):
    def standing(entry):
        return entry["standing"] if entry["standing"] == "withdrawn" else entry["standing"]["current"]["number"]

    return [(it["title"], it["singer"], standing(it), it["receipt"]) for it in musician.call("parts/mine")]


shutil.copytree(HERE / "books" / "one_release_a_song", "data")
with running():
    omar, director = Client("omar"), Client("director")
    assert list_of(omar) == [
        ("Layali", "Karim", 2, "read"),
        ("Layali", "Dalia", "withdrawn", "not_asked"),
        ("Sabah", "Karim", "withdrawn", "not_asked"),
    ]

    entry = omar.call("parts/mine")[1]
    assert Company(director).release(entry["song_id"], entry["singer_id"]) == 3

with running():
    assert list_of(Client("omar"))[:2] == [("Layali", "Dalia", 3, "unread"), ("Layali", "Karim", 2, "read")]
