// The songs that directors draft. Nothing here changes what a musician reads.
import calls { Edit, Seen }
import unicode
import server/backend { Staff, Tx }
import ./concerts
import ./fingerprint
import ./history { OnStands }
import ./music/song { Heading, Song }
import ./state { State }

// A director who removes a song sends this back, so it has to change if anything that would go
// does.
pub data Listed {
  key id: Text,
  heading: Heading,
  phrase_count: Int,
  draft_fingerprint: Text,
  release_count: Int,
  on_stands: List<OnStands>,
}

export query list(director: Staff, db: State) -> List<Listed> {
  db.drafts(director)
    .map(((id, draft)) => listed(director, db, id, draft))
    .sorted_by(it => unicode.lower(it.heading.title))
}

export query one(director: Staff, db: State, id: Text) -> Listed {
  listed(director, db, id, db.draft(director, id))
}

export mutation add(_: Staff, edit db: State, edit tx: Tx, heading: Heading) -> Text {
  id = tx.new_id()
  db.save_draft(id, Song { heading })
  id
}

export mutation update(
  director: Staff,
  edit db: State,
  id: Text,
  heading: Edit<Heading>,
) -> Heading {
  draft = db.draft(director, id)
  edited = heading.over(draft.heading)
  db.save_draft(id, Song { ..draft, heading: edited })
  edited
}

export mutation remove(director: Staff, edit db: State, seen: Seen<Listed>) {
  claim db.songs.differs_only_at((old db).songs, seen.value.id)
  claim db.on_stands.differs_only_at((old db).on_stands, seen.value.id)

  // Only the draft that the director saw is removed, and no release that's newer than they knew of.
  claim if succeeds and (old db).songs.has(seen.value.id) {
    seen.value.draft_fingerprint == fingerprint.of((old db).draft(director, seen.value.id))
      and seen.value.release_count == (old db).latest_number(seen.value.id)
  }

  id = seen.value.id
  if not db.songs.has(id) { return }
  seen.check_unchanged(listed(director, db, id, db.draft(director, id)))
  concerts.check_unlisted(director, db, id)
  db.remove_song(id)
}

fn listed(director: Staff, db: State, id: Str, draft: Song) -> Listed {
  Listed {
    id,
    heading: draft.heading,
    phrase_count: draft.phrases.size,
    draft_fingerprint: fingerprint.of(draft),
    release_count: db.latest_number(id),
    on_stands: history.all_on_stands(director, db, id),
  }
}
