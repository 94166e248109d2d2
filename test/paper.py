#!/usr/bin/env python3
"""Prints from Chromium, and reads the staves back from the PDF.

A scene only has the print styles. It can't show what Chromium does to a background on paper.
"""
import pathlib
import random
import sys

sys.path.insert(0, str(pathlib.Path(__file__).resolve().parent / "support"))
import pdf
from browser import open_tab
from built_server import Client, running
from company import Company

# In points. No note is further than this from its own lines, or as near to another stave's.
REACH = 42


def notes_printed(tab, has_backgrounds):
    """Gives "x" for each note that stands out in red, and "o" for the rest. Each has to be on five lines."""
    notes = ""
    for shapes in pdf.read_pages(tab.print_to_pdf(has_backgrounds)):
        lines = [it for at, it in enumerate(shapes) if is_stave_line(it) and not is_rubbed_out(it, shapes[at:])]
        for head in (it for it in shapes if it.is_tilted):
            own = [it for it in lines if it.left < head.left < head.right < it.right and abs(it.top - head.top) < REACH]
            assert len(own) == 5, f"note {len(notes) + 1} is on {len(own)} unbroken lines"
            red, green, _ = head.color
            notes += "x" if red - green > 0.4 else "o"
    return notes


def is_stave_line(shape):
    return shape.kind == "line" and shape.top == shape.bottom and shape.right - shape.left > 100


def is_rubbed_out(line, later):
    """A note or a clef may cover a line, but nothing that's wider."""
    covers = (it for it in later if it.kind == "fill" and it.opacity > 0.5 and it.right - it.left > 12)
    return any(it.bottom < line.top < it.top and it.left < line.right and line.left < it.right for it in covers)


def check_correction(company, tab):
    oud, dalia = company.add_instrument("Oud"), company.add_singer("Dalia")
    song = company.add_song("Layali", {"A": "D4 Ed F G", "B": "G4 A Bb A"}, [oud])
    company.release(song, dalia)
    company.edit_phrase(song, 0, notes="D4 Ed F A")
    company.edit_phrase(song, 1, notes="C5 D Eb F")
    company.release(song, dalia)
    concert = company.draft_concert("Thursday", [(song, dalia)])
    company.publish(concert)
    for path in [f"/parts/{song}/{dalia}/{oud}", f"/booklets/{concert}?part={oud}"]:
        tab.visit(path, ".stave")
        assert notes_printed(tab, has_backgrounds=False) == "oooxxxxx"


def check_every_stave(company, tab):
    """Phrases of any length, which wrap and cross pages, on each screen that draws them."""
    draw = random.Random(1)
    scale = ["D4", "Ed4", "F4", "G4", "A4", "Bb4", "C5", "D5"]
    lengths = [4, 64] + [draw.randint(4, 64) for _ in range(4)]
    before, after = ([draw.choices(scale, k=length) for length in lengths] for _ in range(2))
    changed = "".join("o" if was == now else "x" for was, now in zip(sum(before, []), sum(after, [])))
    nay, karim = company.add_instrument("Nay"), company.add_singer("Karim")
    song = company.add_song("Sabah", {f"Phrase {at}": " ".join(it) for at, it in enumerate(before)}, [nay])
    for at in range(len(before)):
        company.edit_phrase(song, at, is_sung=True)
    company.release(song, karim)
    for at, notes in enumerate(after):
        company.edit_phrase(song, at, notes=" ".join(notes))

    def check(path, expected):
        tab.visit(path, ".stave")
        tab.click("Play Phrase 1", until=".sounding")
        for has_backgrounds in [False, True]:
            assert notes_printed(tab, has_backgrounds) == expected, path

    check(f"/songs/{song}", "o" * len(changed))
    check(f"/songs/{song}/shifts?singer={karim}&shift=0", changed)
    company.release(song, karim)
    concert = company.draft_concert("Friday", [(song, karim), (song, karim)])
    company.publish(concert)
    check(f"/parts/{song}/{karim}/{nay}", changed)
    check(f"/booklets/{concert}?part={nay}", changed * 2)


with running(), open_tab() as tab:
    director = Client("director")
    tab.sign_in_as(director)
    check_correction(Company(director), tab)
    check_every_stave(Company(director), tab)
