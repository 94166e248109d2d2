// Keeps an Arabic name in its place among English words and other names.

// Call this on every name that goes into a sentence or a list. It does for plain text what <bdi>
// does for markup. The first mark keeps a sentence that begins with the name left to right.
pub fn isolate(name: Str) -> Text {
  if not name.chars.any(affects_order) { return name }

  // A pasted name may have isolates of its own, and one that isn't paired would undo ours.
  var inside = ""
  for letter in name.chars {
    if letter is not '\u{2066}'..='\u{2069}' { inside.push_char(letter) }
  }

  "\u{200e}\u{2068}{inside}\u{2069}"
}

// Unicode's blocks for right-to-left scripts, and its controls for direction.
table affects_order(letter: Char) -> Bool {
  '\u{590}'..='\u{8ff}' or '\u{fb1d}'..='\u{fdff}' or '\u{fe70}'..='\u{feff}' => true
  '\u{10800}'..='\u{10fff}' or '\u{1e800}'..='\u{1efff}' => true
  '\u{200f}' or '\u{202a}'..='\u{202e}' or '\u{2066}'..='\u{2069}' => true
  else => false
}
