// The shifts that a director chooses among, worked out afresh from the draft.
import server/backend { Staff }
import ../share/compass { Clef, Range }
import ./draft_parts
import ./music/arrangement { Arrangement, Part }
import ./music/changes { Earlier, Marked }
import ./music/ranking { Ranked }
import ./releases { Choice }
import ./singers
import ./state { State }

pub data PreviewedPart { key id: Text, name: Text, clef: Clef, marked: Marked }

// The singer's part comes first. Changes are marked since their release on the stands, or else
// since the song as written. `left_out` names the instruments that would lose their whole part.
// `choice` is what to pass back to release them.
pub data Chosen {
  parts: List<PreviewedPart>,
  left_out: List<Text>,
  choice: Choice,
  is_on_stands: Bool,
}

// `written` is the range of the sung line, if there is one. `chosen` is none if no shift works.
pub data Options { singer: singers.Listed, written: Range?, ranked: List<Ranked>, chosen: Chosen? }

// Ranks for the given singer, or else the newest on the stands, or else the first. Chooses the
// given shift if that works, or else the best. Returns none if there are no singers.
export query options(
  director: Staff,
  db: State,
  song_id: Text,
  wanted_singer: Text?,
  wanted_shift: Int?,
) -> Options? {
  // The ranking is for this draft and for the singer who's shown, with every instrument.
  claim if succeeds and result is some(shown) {
    db.singers.row(shown.singer.id) is some(saved)
      and shown.ranked
        == ranking.rank(db.draft(director, song_id), saved, db.instruments.all().to_map())
  }

  // The parts that the director sees, and those that they're told would go, are what `choice` would
  // release.
  claim if succeeds and result is some(shown) and shown.chosen is some(offered) {
    db.singers.row(shown.singer.id) is some(saved)
      and arrangement.arrange(
        db.draft(director, song_id),
        shown.singer.id,
        saved,
        db.instruments.all().to_map(),
        offered.choice.shift,
      ) is some(made)
      and offered.choice == Choice(db, song_id, made)
      and is_preview_of(offered.parts, made)
      and offered.is_on_stands
        == arrangement.is_repeat(made, db.released(director, song_id, shown.singer.id))
      and draft_parts.names_left_out(
        offered.left_out,
        db,
        made,
        db.released(director, song_id, shown.singer.id),
      )
  }

  // They get the singer and the shift that they picked, whenever that works.
  claim if succeeds and wanted_singer is some(id) and db.singers.has(id) { result?.singer.id == id }
  claim if succeeds and result is some(shown) {
    every it in shown.ranked {
      if it.obstacles.is_empty() and it.shift == wanted_shift {
        shown.chosen?.choice.shift == it.shift
      }
    }
  }

  picked_singer = pick_singer(db, wanted_singer else newest_singer(db, song_id))
  sources = try draft_parts.gather(director, db, song_id, picked_singer)
  singer_id = sources.singer_id
  released = db.released(director, song_id, singer_id)
  ranked = sources.rank()
  playable = ranked.filter(it => it.obstacles.is_empty())
  picked = playable.first_where(it => it.shift == wanted_shift) else playable.first()
  chosen = picked.map(it => {
    made = sources.arrange(it.shift) else panic("it has no obstacle")
    Chosen {
      parts: preview(made, released, db.number_on_stands(song_id, singer_id) else 0),
      left_out: draft_parts.left_out(db, made, released),
      choice: Choice(db, song_id, made),
      is_on_stands: arrangement.repeats(made, released),
    }
  })

  Options {
    singer: singers.listed(db, singer_id, sources.singer),
    written: ranking.sung_range(sources.song),
    ranked,
    chosen,
  }
}

fn newest_singer(db: State, song_id: Str) -> Text? {
  db.singer_of(song_id, try db.numbers_on_stands(song_id).max())
}

fn pick_singer(db: State, wanted: Text?) -> Text? {
  ids = db.singers.all().keys()
  ids.first_where(id => id == wanted) else ids.first()
}

fn preview(made: Arrangement, released: Arrangement?, number: Int) -> List<PreviewedPart> {
  claim is_preview_of(result, made)

  ([made.voice] + made.parts).map(part => {
    before: Part = match released {
      none => changes.as_written(part)
      some(earlier) if part.id == made.voice.id => earlier.voice
      some(earlier) => earlier.parts.first_where(it => it.id == part.id)
        else Part { ..part, lines: [] }
    }

    PreviewedPart {
      id: part.id,
      name: part.name,
      clef: part.clef,
      marked: changes.mark([Earlier { number, part: before }], part),
    }
  })
}

spec fn is_preview_of(shown: [PreviewedPart], made: Arrangement) -> Bool {
  parts = [made.voice] + made.parts
  shown.size == parts.size and every i in 0..parts.size {
    shown[i].id == parts[i].id
      and shown[i].name == parts[i].name
      and shown[i].clef == parts[i].clef
      and shown[i].marked.shows(parts[i].lines)
  }
}
