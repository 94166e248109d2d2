// The songs that directors draft. Nothing here changes what a musician reads.
import calls { Edit, Seen }
import unicode
import server/backend { Staff, Tx }
import ./history { OnStands }
import ./music/song { Heading, Song }
import ./state { State }

pub data Listed { key id: Text, heading: Heading, phrase_count: Int, on_stands: OnStands? }

export query list(director: Staff, db: State) -> List<Listed> {
  db.drafts(director)
    .map(((id, draft)) => listed(director, db, id, draft))
    .sorted_by(it => unicode.lower(it.heading.title))
}

export query one(director: Staff, db: State, id: Text) -> Listed {
  listed(director, db, id, db.draft(director, id))
}

export mutation add(_: Staff, edit db: State, edit tx: Tx, heading: Heading) -> Text {
  id = tx.new_id()
  db.save_draft(id, Song { heading })
  id
}

export mutation update(
  director: Staff,
  edit db: State,
  id: Text,
  heading: Edit<Heading>,
) -> Heading {
  draft = db.draft(director, id)
  edited = heading.over(draft.heading)
  db.save_draft(id, Song { ..draft, heading: edited })
  edited
}

export mutation remove(director: Staff, edit db: State, seen: Seen<Listed>) {
  claim db.songs.differs_only_at((old db).songs, seen.value.id)
  claim db.on_stands.differs_only_at((old db).on_stands, seen.value.id)

  id = seen.value.id
  if not db.songs.has(id) { return }
  seen.check_unchanged(listed(director, db, id, db.draft(director, id)))
  db.remove_song(id)
}

fn listed(director: Staff, db: State, id: Str, draft: Song) -> Listed {
  Listed {
    id,
    heading: draft.heading,
    phrase_count: draft.phrases.size,
    on_stands: history.on_stands(director, db, id),
  }
}
