"""Fills a book through a director's calls, with instruments and singers who suit any small shift."""


class Company:
    def __init__(self, director, is_timed=False):
        self.call = director.timed if is_timed else director.call

    def add_instrument(self, name, **details):
        everything = {"lowest": "C2", "highest": "C7", "tones": list(range(24))}
        return self.call("instruments/add", details={"name": name, **everything, **details})

    def add_singer(self, name, **details):
        return self.call("singers/add", details={"name": name, "lowest": "G3", "highest": "D5", **details})

    def add_song(self, title, phrases, instruments, maqam="", **of_every_phrase):
        """`phrases` has each one's notes, by its name. By default, everyone plays them and the first is sung."""
        song = self.call("songs/add", heading={"title": title, "maqam": maqam, "tonic": 4})
        for at, (label, notes) in enumerate(phrases.items()):
            details = {"label": label, "notes": notes, "is_sung": at == 0, "instrument_ids": instruments}
            self.call("phrases/add", song_id=song, details={**details, **of_every_phrase})
        return song

    def edit_phrase(self, song, at, **changes):
        saved = self.call("phrases/list", song_id=song)[at]
        edit = {"was": saved["details"], "now": {**saved["details"], **changes}}
        self.call("phrases/update", song_id=song, id=saved["id"], details=edit)

    def preview(self, song, singer, shift):
        options = self.call("shifts/options", song_id=song, wanted_singer=singer, wanted_shift=shift)
        assert options["chosen"]["choice"]["shift"] == shift
        return options

    def release_previewed(self, options):
        """Returns the release's number."""
        return self.call("releases/release", seen=options["chosen"]["choice"], message="")

    def release(self, song, singer, shift=0):
        return self.release_previewed(self.preview(song, singer, shift))

    def draft_concert(self, name, items):
        concert = self.call("concerts/add", billing={"name": name, "date": "2027-03-04"})
        for song, singer in items:
            self.call("concerts/add_item", id=concert, song_id=song, singer_id=singer)
        return concert

    def publish(self, concert):
        self.call("concerts/publish", seen=self.call("concerts/plan", id=concert)["concert"])
