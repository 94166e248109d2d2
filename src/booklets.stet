// What a musician reads of a published concert: its items in order, each with their own parts.
import unicode
import server/backend { User }
import ./music/concert { Billing }
import ./parts { Sheet }
import ./state { Billed, State }

pub data Notice { key id: Text, billing: Billing }

// `sheets` is empty if the item is withdrawn, or if the reader rests.
pub data Page { item: Billed, sheets: List<Sheet> }

// `part_names` are those of the instruments and singers that it's for.
pub data Booklet {
  billing: Billing,
  published_at: Moment,
  part_names: List<Text>,
  pages: List<Page>,
}

export query mine(user: User, db: State) -> List<Notice> {
  // They're told of just the published concerts that have an item on their list, earliest first.
  claim succeeds and every it in result {
    db.saved_publication(it.id) is some(saved)
      and it.billing == saved.concert.billing
      and db.takes_part(user.id, saved.concert)
  }

  claim every id: Text {
    if succeeds
        and db.saved_publication(id) is some(saved)
        and db.takes_part(user.id, saved.concert) {
      any it in result { it.id == id }
    }
  }

  claim if succeeds {
    every i in 1..result.size { result[i - 1].billing.date <= result[i].billing.date }
  }

  db.concerts_for(user)
    .map(((id, billing)) => Notice { id, billing })
    .sorted_by(it => (it.billing.date, unicode.lower(it.billing.name)))
}

// Has all of the caller's own parts, or else just the given instrument's or singer's.
export query open(user: User, db: State, id: Text, only_part: Text?) -> Booklet {
  claim if succeeds { db.may_open(user, id) }
  claim if db.may_open(user, id) and only_part is none { succeeds }

  // Everyone gets the same items in the same order, as they were published.
  claim if succeeds {
    db.saved_publication(id) is some(saved)
      and result.billing == saved.concert.billing
      and result.published_at == saved.at
      and result.pages.size == saved.concert.items.size
      and every i, it in saved.concert.items { db.is_billed_as(it, result.pages[i].item) }
  }

  // It has no part but theirs, unless a director asked for that one.
  claim if succeeds {
    every page in result.pages {
      every it in page.sheets {
        db.is_given(user.id, it.entry.part_id) or (user.role >= 5 and it.entry.part_id == only_part)
      }
    }
  }

  // An item's notes come only from the release on the stands for its song and singer.
  claim if succeeds {
    every page in result.pages {
      every it in page.sheets { is_from_stands(it, page.item, db, user) }
    }
  }

  // Nobody is told to rest while they have a part to play.
  claim if succeeds {
    every page in result.pages {
      every part_id: Text {
        if (only_part == part_id or (only_part is none and db.is_given(user.id, part_id)))
            and has_part(db, page.item, part_id) {
          any it in page.sheets { it.entry.part_id == part_id }
        }
      }
    }
  }

  programme = db.programme(user, id)
  part_ids: List<Text> = if only_part is some(part_id) {
    [copy db.reader(user, part_id).part_id]
  } else {
    db.part_ids(user)
  }

  Booklet {
    billing: programme.billing,
    published_at: programme.published_at,
    part_names: part_ids.map(part_id => part_name(db, part_id)),
    pages: programme.items.map(item => Page { item, sheets: sheets_for(user, db, item, part_ids) }),
  }
}

fn part_name(db: State, id: Str) -> Text {
  db.instruments.get(id)?.name else db.singers.get(id)?.name else fail state.no_such_part()
}

fn sheets_for(user: User, db: State, item: Billed, part_ids: [Text]) -> List<Sheet> {
  claim if every id in part_ids { db.is_given(user.id, id) } { succeeds }
  claim if succeeds {
    every it in result {
      part_ids.has(it.entry.part_id) and is_from_stands(it, item, db, user)
    }
  }

  claim if succeeds {
    every id in part_ids {
      if has_part(db, item, id) {
        any it in result { it.entry.part_id == id }
      }
    }
  }

  number = db.number_on_stands(item.song_id, item.singer_id) else return []
  var sheets = List<Sheet>()
  for part_id in part_ids {
    if not db.is_issued(db.reader(user, part_id), item.song_id, number) { continue }
    sheets.push(parts.sheet(user, db, item.song_id, item.singer_id, part_id, none))
  }

  sheets
}

spec fn has_part(db: State, item: Billed, part_id: Str) -> Bool {
  parts.part_on_stands(db, item.song_id, item.singer_id, part_id) is not none
}

// Whether it has that release's notes, details and confirmation, with the reader's usual marks.
spec fn is_from_stands(sheet: Sheet, item: Billed, db: State, user: User) -> Bool {
  part_id = sheet.entry.part_id
  parts.part_on_stands(db, item.song_id, item.singer_id, part_id) is some(part)
    and sheet.clef == part.clef
    and sheet.marked.shows(part.lines)
    and sheet.entry.song_id == item.song_id
    and sheet.entry.singer_id == item.singer_id
    and parts.is_true_entry(sheet.entry, db, user.id)
    and sheet.entry.standing is :current(cover)
    and parts.is_usual_since(sheet.marked.since, db, user.id, item.song_id, part_id, cover.number)
    and every since in sheet.marked.since {
      sheet.marked.marks_changes(
        since,
        parts.part_since(db, item.song_id, part_id, since, part),
        part,
      )
    }
}
