#!/usr/bin/env python3
"""Reads where Chromium draws each letter of a sentence that has Arabic names in it.

A scene reads text back as it was written, so it can't see two names change places.
"""
import pathlib
import re
import sys

sys.path.insert(0, str(pathlib.Path(__file__).resolve().parent / "support"))
from browser import open_tab
from built_server import Client, running
from company import Company

REFUSAL = "#notices [role=alert]"


def as_it_should_be_drawn(text):
    """Each name runs from right to left, in its own place."""
    return re.sub("[\u0621-\u064a]+", lambda name: name[0][::-1], text.replace(" ", ""))


def check_lists_of_releases(company, tab):
    nay = company.add_instrument("Nay")
    names = [("ليالي", "داليا"), ("صباح", "كريم"), ("باب", "نور")]
    items = [(company.add_song(title, {"A": "D4 Ed F G"}, [nay]), company.add_singer(singer)) for title, singer in names]
    expected = as_it_should_be_drawn(", ".join(f"“{title}” for {singer}" for title, singer in names))

    def check(selector):
        drawn = "".join(drawn for _, drawn in tab.read_drawn(selector))
        assert expected in drawn, drawn

    tab.visit(f"/concerts/{company.draft_concert('Thursday', items)}")
    tab.click("Publish", until=REFUSAL)
    check(REFUSAL)

    for song, singer in items:
        company.release(song, singer)
    tab.visit("/instruments")
    tab.click("Edit Nay", until="dialog")
    tab.click("Piano keys", until=".tones input:not(:checked)")
    tab.click("Save", until="dialog.confirm")
    check("dialog.confirm")


with running(), open_tab() as tab:
    director = Client("director")
    tab.sign_in_as(director)
    check_lists_of_releases(Company(director), tab)
