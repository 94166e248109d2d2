#!/usr/bin/env python3
"""Reads where Chromium draws each letter of a sentence that has Arabic names in it.

A scene reads text back as it was written, so it can't see two names change places.
"""
import pathlib
import re
import sys

sys.path.insert(0, str(pathlib.Path(__file__).resolve().parent / "support"))
from browser import open_tab
from built_server import URL, Client, running
from company import Company

REFUSAL = "#notices [role=alert]"


def as_it_should_be_drawn(text):
    """Each name runs from right to left, in its own place."""
    return re.sub("[\u0621-\u064a]+!?", lambda name: name[0][::-1], text.replace(" ", ""))


def check_lists_of_releases(company, tab):
    nay = company.add_instrument("Nay")
    names = [("ليالي", "داليا"), ("صباح", "كريم"), ("باب", "نور")]
    items = [(company.add_song(title, {"A": "D4 Ed F G"}, [nay]), company.add_singer(singer)) for title, singer in names]
    expected = as_it_should_be_drawn(", ".join(f"“{title}” for {singer}" for title, singer in names))

    def check(selector):
        drawn = "".join(drawn for _, drawn in tab.read_drawn(selector))
        assert expected in drawn, drawn

    tab.visit(f"/concerts/{company.draft_concert('Thursday', items)}")
    tab.click("Publish", until=REFUSAL)
    check(REFUSAL)

    for song, singer in items:
        company.release(song, singer)
    tab.visit("/instruments")
    tab.click("Edit Nay", until="dialog")
    tab.click("Piano keys", until=".tones input:not(:checked)")
    tab.click("Save", until="dialog.confirm")
    check("dialog.confirm")


# A title or an option has no letters to measure, so this draws a copy of each. A browser takes a title's
# direction from its first letter.
COPY_UNMEASURED = """for (const it of document.querySelectorAll("title, option")) {
  const copy = {className: "copy", textContent: it.textContent, dir: it.matches("title") ? "auto" : it.dir}
  document.body.append(Object.assign(document.createElement("p"), copy))
}"""


def check_every_screen(company, tab):
    """Every name ends in "!", which is drawn at the wrong end if it's taken as part of the sentence."""
    call, mistakes = company.call, set()

    def look():
        tab.run(COPY_UNMEASURED)
        mistakes.update(written for written, drawn in tab.read_drawn("body") if drawn != as_it_should_be_drawn(written))
        tab.run("document.querySelectorAll('.copy').forEach(it => it.remove())")

    def look_at(path, *steps):
        """Each step is a button, and what it brings up."""
        tab.visit(path)
        tab.run("document.querySelectorAll('details').forEach(it => it.open = true)")
        look()
        for label, until in steps:
            tab.click(label, until)
            look()

    def try_to_remove(path, name):
        look_at(path, (f"Remove {name}", "dialog.confirm"), ("Remove", REFUSAL))

    call("people/invite", name="نادية!", email="nadia@example.com", role="musician")
    call("account/rename", name={"was": "Director", "now": "عمر!"})
    people = [it["id"] for it in call("people/list")]
    oud, qanun = (company.add_instrument(name, player_ids=people) for name in ["عود!", "قانون!"])
    nay = company.add_instrument("ناي!", lowest="C4", highest="C5", tones=[0, 4, 7, 8, 10, 14, 18, 20, 22])
    violin = company.add_instrument("كمان!", lowest="D4", highest="Bb4")
    dalia, karim, nour = (company.add_singer(name, account_id=people[0]) for name in ["سلمى!", "حسن!", "منى!"])
    phrases = {"مذهب!": "D4 Ed F G", "دولاب!": "G4 A Bb A", "قفلة!": "F4 Ed D"}
    song = company.add_song("وصلة!", phrases, [oud, qanun, nay, violin], maqam="بياتي!")
    releases = f"/songs/{song}/releases"
    look_at(f"/songs/{song}", ("Edit مذهب!", "dialog"))
    look_at(f"/songs/{song}", ("Remove قفلة!", "dialog.confirm"))
    try_to_remove("/instruments", "ناي!")
    for singer in [dalia, karim, nour]:
        company.release(song, singer)
    try_to_remove("/singers", "سلمى!")
    look_at(f"/parts/{song}/{nour}/{oud}")

    concerts = [company.draft_concert(name, [(song, dalia), (song, karim)]) for name in ["خميس!", "جمعة!"]]
    company.publish(concerts[0])
    billing = call("concerts/plan", id=concerts[0])["concert"]["billing"]
    call("concerts/update", id=concerts[0], billing={"was": billing, "now": {**billing, "name": "سبت!"}})
    look_at(f"/concerts/{concerts[0]}", ("Add item", "dialog"))
    look_at(f"/concerts/{concerts[0]}", ("Remove this concert", "dialog.confirm"))
    try_to_remove("/singers", "حسن!")
    try_to_remove(releases, "this song")

    # Two phrases go, and two instruments lose their parts.
    for phrase in call("phrases/list", song_id=song)[1:]:
        call("phrases/remove", song_id=song, seen=phrase)
    look_at(f"/songs/{song}/shifts?singer={dalia}&shift=0")
    company.edit_phrase(song, 0, instrument_ids=[oud, qanun], notes="D4 Ed F F#3")
    look_at(releases, ("Update all", "dialog .alert.danger"))
    company.edit_phrase(song, 0, notes="D4 Ed F A")
    try_to_remove("/instruments", "ناي!")
    look_at(f"/songs/{song}/shifts?singer={dalia}&shift=0", ("Release", "dialog"))
    look_at(releases, ("Update all", "dialog"), ("Release to everyone", ".toasts > *"))
    look_at(releases, ("Withdraw release 6", "dialog.confirm"))
    call("releases/withdraw", song_id=song, number=6)
    too_narrow = company.add_singer("هدى!", lowest="D4", highest="E4")
    look_at(f"/songs/{song}/shifts?singer={too_narrow}")
    look_at("/instruments", ("Edit عود!", "dialog"))
    look_at("/singers", ("Edit سلمى!", "dialog"))
    for path in ["/", "/songs", "/concerts", "/people", f"/booklets/{concerts[0]}"]:
        look_at(path)
    for singer in [dalia, nour]:
        look_at(f"/parts/{song}/{singer}/{oud}")
    assert not mistakes, f"{len(mistakes)} texts are drawn wrongly:\n" + "\n".join(sorted(mistakes))


with running(SMTP="log", SITE_URL=URL), open_tab() as tab:
    director = Client("director")
    tab.sign_in_as(director)
    check_every_screen(Company(director), tab)
    check_lists_of_releases(Company(director), tab)
