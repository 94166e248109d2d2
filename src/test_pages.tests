// Reads a part's notes and marks back from the page, for the scenes.
import test_tabs { BrowserTab, css }

pub fn notes_shown(tab: BrowserTab) -> Text { tab.texts(css(".note-name")).join(" ") }

// Each phrase's marks, as in "A: Moved up 1 tone, since release 2".
pub fn marks_shown(tab: BrowserTab) -> List<Text> {
  var shown = List<Text>()
  for i, label in tab.texts(css(".phrase h2")) {
    for place in 1..=tab.count(css(".phrase:nth-of-type({i + 1}) .mark")) {
      words = tab.texts(css(".phrase:nth-of-type({i + 1}) .mark:nth-child({place}) > *"))
      shown.push("{label}: {words.join(", ")}")
    }
  }

  shown
}

pub fn highlighted(tab: BrowserTab) -> List<Text> { tab.texts(css(".marked .note-name")) }

// The first phrase, with brackets around what's highlighted or struck out, as in "D4 [F4], was D4
// [E4]". A note's name alone wouldn't tell two of the same pitch apart.
pub fn first_phrase_shown(tab: BrowserTab) -> Text {
  now = bracketed(tab, ".phrase:nth-of-type(1) li", ".marked")
  "{now}, was {bracketed(tab, ".phrase:nth-of-type(1) .was > ", "del")}"
}

fn bracketed(tab: BrowserTab, notes: Str, chosen: Str) -> Text {
  names = tab.texts(css("{notes}:nth-child(n)"))
  List
    .filled_by(names.size, i => {
      is_chosen = tab.count(css("{notes}{chosen}:nth-child({i + 1})")) == 1
      if is_chosen { "[{names[i]}]" } else { copy names[i] }
    })
    .join(" ")
}
