# Notes

## Open questions
None.

## Rules that must always hold
Who may see and do what:
- A **director** keeps the instruments, singers and songs, ranks shifts, releases and withdraws, reads every part, and invites people. Nobody else can do any of that.
- A **musician** reads the released parts of the instruments that a director has given them, and no others. A singer who has an account reads the sung line of what's released for them.
- Nobody but a director sees a draft.
- Nobody can say that someone else has read a part.
- Joining is by a director's invitation only. Accounts that people once made for themselves still work.
- Someone who has an account but no part sees nothing of the book. Nor does a visitor.

The music:
- Shifting keeps every interval within a phrase exactly, quarter tones included.
- The sung line moves by the shift and nothing else, and every note of it is in the singer's range at the time of release.
- An instrument's phrase moves by an octave only as a whole, and only if it can't be played where the shift puts it. It never moves by two.
- No part on the stands asks for a note that its instrument can't play, even after the instrument is edited.
- A release has every phrase that the draft gives to each performer, in order, and nothing else.
- Every shift that fits the singer is ranked, and no other is.

Releases:
- A song has one release on the stands at a time, which names its singer, and all the musicians get their parts from that.
- Drafting changes nobody's part, and a release is never edited.
- A release stays on the stands until a director replaces or withdraws it, or removes its song. It's never put back.
- What's released is what the director was looking at.

Marks:
- A part's usual marks are against every release that its reader may know. Among the earlier releases that have the part, those are the last one that they confirmed and all after it, or all of them if they've confirmed none. A first part is marked against the song as written.
- A phrase that has changed is never shown as unchanged. In the usual marks, that's a phrase that differs from any of those releases.
- The usual marks say "Nothing has changed" just when the clef, and the phrases' order, names, words, pitches and spelling, are as in each of those releases.
- Marks never show anyone a draft, or a part that isn't theirs.

## Other rules that a user would notice
- Notes run from C0 to B½♯8, at the pitch that sounds. C4 is middle C.
- A note typed without an octave is the nearest one, by letter, to the note before it.
- Phrases have no rhythm.
- A song has up to 40 phrases, and a phrase up to 64 notes. Each phrase is sung or played by someone.
- A song needs a sung phrase before it can be shifted.
- Shifts that everyone can play come first. Then come those with the fewest sung notes outside the singer's comfortable range, the fewest octave moves, whole semitones before quarter tones, the nearest to the written key, and the lower.
- If a phrase could move by an octave either way, it moves back toward where it was written, or else down.
- Shifted notes are spelled from the new tonic, so Hijaz on E has G♯ and not A♭. The old tonic is taken as the phrases most often spell it, and a song that stays on it keeps the director's spelling. There are no key signatures, so every altered note has its sign.
- Each mark names the release that it's against, and a phrase's marks go newest first. Releases that would give the same mark and the same earlier notes share one, which names the newest. A note is highlighted if any of the marks highlights it.
- A phrase that has gone is named once, as it was called in the last release that had it.
- A phrase that's removed and typed again counts as one that has gone and a new one, unless all of the part's phrases then read just as they did.
- The line at the top of a part counts each changed phrase once, and says which releases it covers. Paper has the same marks.
- A reader can compare with just one release, or with the song as written, until they go back to the usual marks or the next release comes. Confirming a release doesn't clear its marks.
- A phrase with the same pitches and another spelling is marked as written differently, with those notes highlighted. A new clef is announced once, at the top of the part, with the clef that it was. Neither is called a change of pitch, and the director's preview shows both.
- If the releases had several other clefs, that one announcement names each.
- A phrase whose pitches have changed isn't also marked as written differently, even if its other notes are respelled.
- The preview's marks are against the release on the stands, or else the song as written. Its sung line is compared with the one there, even if that's another singer's.
- The preview, and the dialog that asks whether to release, name each instrument that has a part on the stands and would have none in the new release.
- If two phrases change places, just one of them is marked.
- A phrase with new notes is also marked as moved only if at least half of it has moved with the shift, and more of it than has stayed put.
- If a new release comes while a musician is reading one that they haven't confirmed, their next "I've read" is stopped once.
- An instrument can't be removed while a song or a release on the stands uses it, nor a singer while a release for them is on the stands.
- An edit that leaves an instrument unable to play a part on the stands is refused, unless the director agrees to withdraw those releases with it.
- Narrowing a singer's range leaves their release on the stands, and only the director is told.
- A release is shown to the director as out of date if the same shift would now give other parts, or none.
- A comfortable note that's left blank follows the end of the singer's range. One that's typed stays where it is.
- Someone whose account is disabled is still shown as not having read a part, until they're taken off its instrument or singer.
- No two instruments have the same name.
- The parts that are on the stands can't be released a second time, even with a new message.
- Removing a song removes its releases too. It's stopped once if someone else has just edited or released the song.
- Cancel or Escape closes a form and drops what was typed. A click outside it does nothing.
- The sample ensemble can only be loaded into an empty book.
