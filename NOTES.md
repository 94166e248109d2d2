# Notes

## Open questions
None.

## Rules that must always hold
Who may see and do what:
- A **director** keeps the instruments, singers, songs and concerts, ranks shifts, releases, updates and withdraws, publishes, reads every part and booklet, and invites people. Nobody else can do any of that.
- A **musician** reads the released parts of the instruments that a director has given them, and no others. A singer who has an account reads the sung line of what's released for them.
- Nobody but a director sees a draft, of a song or of a concert.
- A musician sees a published concert just when one of its items is on their list. No other musician learns that it exists.
- A booklet never shows a musician a draft, or a part that isn't theirs.
- Nobody can say that someone else has read a part.
- Joining is by a director's invitation only. Accounts that people once made for themselves still work.
- Someone who has an account but no part sees nothing of the book. Nor does a visitor.

The music:
- Shifting keeps every interval within a phrase exactly, quarter tones included.
- The sung line moves by the shift and nothing else, and every note of it is in the singer's range at the time of release.
- An instrument's phrase moves by an octave only as a whole, and only if it can't be played where the shift puts it. It never moves by two.
- No part on the stands asks for a note that its instrument can't play, even after the instrument is edited.
- A release has every phrase that the draft gives to each performer, in order, and nothing else.
- Every shift that fits the singer is ranked, and no other is.

Releases:
- A song has at most one release on the stands for each singer, and all the musicians get their parts for that singer from it. Numbers run through the whole song.
- Releasing or withdrawing for one singer changes no part or confirmation of another singer's release.
- Drafting changes nobody's part, and a release is never edited.
- A release stays on the stands until a director replaces it with another for its singer, withdraws it, or removes its song. It's never put back.
- What's released is what the director was looking at.
- Removing a phrase and typing it back as it was puts no release out of date.

Updates ("Update all"):
- An update releases the draft for just the singers whose release of that song is on the stands and out of date. It changes no other release, and no confirmation.
- An update never changes a singer's shift.
- The releases of one update reach the stands together. No musician is ever sent some without the rest.
- Pressing it twice, or trying again after a lost reply, releases nothing twice.
- Its releases are ordinary ones, so every rule here holds for them too.

Concerts:
- Everyone who opens a published concert gets the same items in the same order. An item's notes come only from the release on the stands for its song and singer.
- A concert is a draft until it's published, and so is each later edit. What's published is what the director was looking at.
- A concert is only published if it has items, and each has a release on the stands.
- A song or a singer stays while a concert lists it, as drafted or as published.
- Editing, publishing or removing a concert changes no release.

Marks:
- A part's usual marks are against every release that its reader may know. Among this singer's earlier releases that have the part, or all of the song's if this singer has none, those are the last one that they confirmed and all after it, or all of them if they've confirmed none. A first part is marked against the song as written.
- A phrase that has changed is never shown as unchanged. In the usual marks, that's a phrase that differs from any of those releases.
- The usual marks say "Nothing has changed" just when the clef, and the phrases' order, names, words, pitches and spelling, are as in each of those releases.
- When a phrase has new notes, but as many as before, a mark highlights and strikes out just those whose pitch differs from the one that was in their place, allowing for any move that it names.
- A phrase that has kept its place is never said to have a new one, and those that aren't said to are in their old order. Places are counted among just the phrases that both parts have.
- On paper, every note is on its five lines and the highlighted ones stand out, with background graphics on or off.
- Marks never show anyone a draft, or a part that isn't theirs.

## Other rules that a user would notice
- Notes run from C0 to B½♯8, at the pitch that sounds. C4 is middle C.
- A note typed without an octave is the nearest one, by letter, to the note before it.
- Phrases have no rhythm.
- A song has up to 40 phrases, and a phrase up to 64 notes. Each phrase is sung or played by someone.
- A song needs a sung phrase before it can be shifted.
- Shifts that everyone can play come first. Then come those with the fewest sung notes outside the singer's comfortable range, the fewest octave moves, whole semitones before quarter tones, the nearest to the written key, and the lower.
- If a phrase could move by an octave either way, it moves back toward where it was written, or else down.
- Shifted notes are spelled from the new tonic, so Hijaz on E has G♯ and not A♭. The old tonic is taken as the phrases most often spell it, and a song that stays on it keeps the director's spelling. There are no key signatures, so every altered note has its sign.
- Each mark names the release that it's against, and a phrase's marks go newest first. Releases that would give the same mark and the same earlier notes share one, which names the newest. A note is highlighted if any of the marks highlights it.
- A phrase that has gone is named once, as it was called in the last release that had it.
- A phrase that's removed and typed again counts as one that has gone and a new one, unless all of the part's phrases then read just as they did.
- The line at the top of a part counts each changed phrase once, and says which releases it covers. Paper has the same marks.
- Another singer's release is named with its singer, as in "Dalia's release 1".
- A reader can compare with any one earlier release of their part, or with the song as written, until they go back to the usual marks or this singer's next release comes. Confirming a release doesn't clear its marks.
- A phrase with the same pitches and another spelling is marked as written differently, with those notes highlighted. A new clef is announced once, at the top of the part, with the clef that it was. Neither is called a change of pitch, and the director's preview shows both.
- If the releases had several other clefs, that one announcement names each.
- A phrase whose pitches have changed isn't also marked as written differently, even if its other notes are respelled.
- The preview's marks are against this singer's release on the stands, or else the song as written.
- The shifts open at the singer of the newest release on the stands.
- The preview, and the dialog that asks whether to release, name each instrument that has a part in this singer's release on the stands and would have none in the new release.
- Of the phrases whose place has changed, as few are marked as will leave the unmarked ones in their old order. So if two neighbors change places, just one is marked, and if two change places around a third, both are.
- A phrase with new notes is also marked as moved only if at least half of it has moved with the shift, and more of it than has stayed put. If it has as many notes as before, those are counted place by place.
- A musician's list has an entry for each song, singer and part that a release has ever given them. Each is confirmed, withdrawn or left out by itself.
- A part's address from before there was a release for each singer leads to the newest release of that part on the stands, or else to the last that there was.
- If a release is replaced while a musician is reading it and hasn't confirmed it, their next "I've read" is stopped once.
- A director who is about to release is stopped once by any newer release of the song, even for another singer.
- An instrument can't be removed while a song or a release on the stands uses it, nor a singer while a release for them is on the stands.
- An edit that leaves an instrument unable to play a part on the stands is refused, unless the director agrees to withdraw those releases with it. Each is named by its song and singer.
- Narrowing a singer's range leaves their release on the stands, and only the director is told.
- A release is shown to the director as out of date if the same shift would now give other parts, or none. A phrase that's typed back has to be put back in its place too. Swapping two phrases that are alike in every way gives the same parts.
- "Update all" is on a song's releases while any on the stands is out of date. It first lists those, lowest number first, with each one's shift and its singer as they're called now. It names, once, each instrument that would lose its whole part in any of them.
- An update's releases take the song's next numbers in that order, and all have its one message, which may be blank. The director is told their numbers and singers.
- Nothing is updated while the song has no sung phrase, or any of those shifts no longer suits its singer and every instrument. The question says why, and names each release whose shift no longer works.
- An update is stopped once if its list or any of its parts has just changed, or the song has a newer release.
- A comfortable note that's left blank follows the end of the singer's range. One that's typed stays where it is.
- Someone whose account is disabled is still shown as not having read a part, until they're taken off its instrument or singer.
- No two instruments have the same name.
- The parts that are on the stands for a singer can't be released a second time, even with a new message.
- Removing a song removes its releases too. It's stopped once if someone else has just edited or released the song.
- A concert has a name, a date and up to 30 items. An item is a song and its singer, and may come twice. Confirming it in one place confirms it in both, and on the list.
- A refusal to publish names each item that has no release on the stands.
- Publishing or removing a concert is stopped once if someone else has just edited or published it. A new release doesn't stop either.
- A published concert follows the stands. A withdrawn item keeps its place and says so in every booklet, even one that rested in it.
- A booklet has each item's title and singer as they are in its release, or in its last one if it's withdrawn. The director's screen has them as they're called now.
- An entry that's withdrawn or left out is still on a musician's list, so they still see its concerts. One who's left out of an item's release reads "You rest".
- Concerts come above a musician's list, earliest date first and then by name. A past one stays until it's removed.
- A director's booklets are of the concert as published, so a concert that has never been published has none. If the draft's items differ, the director sees both lists.
- A refusal to remove a song or a singer names each concert that lists it.
- Wherever names share a sentence or a list, an Arabic one is drawn whole, where a Latin one would be.
- Cancel or Escape closes a form and drops what was typed. A click outside it does nothing.
- The sample ensemble can only be loaded into an empty book, which has no concerts either. Its concert is a draft, dated two weeks ahead.
