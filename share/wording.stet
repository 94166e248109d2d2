// Puts names into sentences, for the server's refusals and for the page.
import ./bidi { isolate }

// These two take names as they were typed, and isolate them.
pub fn quoted(title: Str) -> Text { "“{isolate(title)}”" }

pub fn song_for_singer(title: Str, singer: Str) -> Text { "{quoted(title)} for {isolate(singer)}" }

// As in "a, b and c". Each piece is finished text, so any name in it has been isolated already.
pub fn in_a_list(pieces: [Text]) -> Text {
  if pieces.size <= 1 { return pieces.join("") }
  "{pieces[..pieces.size - 1].join(", ")} and {pieces[pieces.size - 1]}"
}
