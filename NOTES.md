# Notes

## Open questions
None.

## Rules that must always hold
Who may see and do what:
- Only a **director** keeps the instruments, singers, songs and concerts, sees a draft, ranks shifts, releases, updates, withdraws, publishes, and reads every part and booklet. People join only by a director's invitation.
- A **musician** reads just the released parts of the instruments that they've been given, and a singer just their own sung line. No booklet or mark shows them a draft or another's part. Someone who has no part sees nothing of the book.
- A musician sees a published concert just when one of its items is on their list. No other musician learns that it exists.
- Nobody can say that someone else has read a part.

The music:
- Shifting keeps every interval within a phrase exactly, quarter tones included.
- The sung line moves by the shift alone, and is in the singer's range at the time of release.
- An instrument's phrase moves by at most one octave, as a whole, and only if it can't be played where the shift puts it.
- No part on the stands asks for a note that its instrument can't play, even after the instrument is edited.
- Every shift that fits the singer is ranked, and no other is.

Releases and concerts:
- What's released or published is what the director was looking at. A release has every phrase that the draft gives to each performer, in order, and nothing else.
- A song has at most one release on the stands for each singer, and every part and booklet for that singer comes from it. Numbers run through the whole song.
- A release is never edited. It stays on the stands until it's replaced or withdrawn, or its song is removed, and it's never put back.
- Drafting a song, or editing, publishing or removing a concert, changes nobody's part. Releasing or withdrawing for one singer changes no part or confirmation of another's release.
- A release is out of date if its shift would now give other parts, or none. A phrase that's removed, typed back and put back in its place gives the same parts, and so does swapping two that are alike in every way.
- "Update all" replaces just the song's releases that are on the stands and out of date, keeps each singer's shift, and changes no confirmation. Its releases reach the musicians together, and trying it again releases nothing twice.
- A concert, and each later edit of it, is a draft until it's published. It's only published if it has items, and each has a release on the stands. Everyone then gets the same items in the same order.
- A song or a singer stays while a concert lists it, as drafted or as published.

Marks:
- A part's usual marks are against every release that its reader may know. Among this singer's earlier releases that have the part, or all of the song's if this singer has none, those are the last one that they confirmed and all after it, or all of them if they've confirmed none. A first part is marked against the song as written.
- A phrase that differs from any of those releases is never shown as unchanged. The marks say "Nothing has changed" just when the clef, and the phrases' order, names, words, pitches and spelling, are as in each of them.
- A phrase that has new notes, but as many as before, is compared place by place. That goes for counting how much of it has moved with the shift, and for the notes that are highlighted and struck out, which are just those whose pitch differs once any named move is allowed for.
- In a new order, a phrase that has kept its place is never marked as having a new one. As few of the others are marked as will leave the unmarked ones in their old order. Places are counted among just the phrases that both parts have.
- Paper has the same marks. Every note is on its five lines and the highlighted ones stand out, with background graphics on or off.

## Other rules that a user would notice
Songs and shifts:
- Notes run from C0 to B½♯8, at the pitch that sounds, and C4 is middle C. One that's typed without an octave is the nearest, by letter, to the note before it.
- A song has up to 40 phrases, and a phrase up to 64 notes, with no rhythm. Each phrase is sung or played by someone, and a song needs a sung one before it can be shifted.
- Shifts that everyone can play come first. Then come those with the fewest sung notes outside the singer's comfortable range, the fewest octave moves, whole semitones before quarter tones, the nearest to the written key, and the lower.
- If a phrase could move by an octave either way, it moves back toward where it was written, or else down.
- Shifted notes are spelled from the new tonic, so Hijaz on E has G♯ and not A♭. The old tonic is taken as the phrases most often spell it, and a song that stays on it keeps the director's spelling. There are no key signatures.
- The shifts open at the singer of the newest release on the stands. The preview's marks are against this singer's release on the stands, or else the song as written.

Releasing:
- The preview, and the questions before a release or an update, name once each instrument that would lose its whole part.
- The parts that are on the stands for a singer can't be released a second time, even with a new message.
- "Update all" is offered while a release is out of date. It lists those, lowest number first, with each one's shift and its singer as they're called now. The new releases take the song's next numbers in that order, and share one message, which may be blank. The director is told their numbers and singers.
- Nothing is updated while the song has no sung phrase, or any listed shift no longer suits its singer and every instrument. The question says why, and names each such release.
- A director who is releasing, updating or removing a song is stopped once if what they saw has just changed, or the song has a newer release for any singer. Publishing or removing a concert is stopped once if it has just been edited or published, but not by a new release.
- Removing a song removes its releases too.

Instruments and singers:
- No two instruments have the same name.
- An instrument can't be removed while a song or a release on the stands uses it, nor a singer while a release for them is on the stands.
- An edit that leaves an instrument unable to play a part on the stands is refused, unless the director agrees to withdraw those releases with it. Each is named by its song and singer.
- Narrowing a singer's range leaves their release on the stands, and only the director is told.
- A comfortable note that's left blank follows the end of the singer's range. One that's typed stays where it is.

Reading a part:
- A musician's list has an entry for each song, singer and part that a release has ever given them. Each is confirmed, withdrawn or left out by itself, and stays on the list.
- If a release is replaced while a musician is reading it and hasn't confirmed it, their next "I've read" is stopped once.
- Someone whose account is disabled is still shown as not having read a part, until they're taken off its instrument or singer.
- A part's address that names no singer leads to the newest release of that part on the stands, or else to the last that there was.
- A reader can compare with any one earlier release of their part, or with the song as written, until they go back to the usual marks or this singer's next release comes. Confirming a release doesn't clear its marks.
- The line at the top of a part counts each changed phrase once, and says which releases it covers. Another singer's is named with its singer, as in "Dalia's release 1".
- Each mark names the release that it's against, newest first. Releases that would give the same mark and the same earlier notes share one, which names the newest. A note is highlighted if any mark highlights it.
- A phrase that has gone is named once, as it was last called. One that's removed and typed back counts as gone and as new, unless all of the part's phrases then read just as they did.
- A phrase with new notes is also marked as moved only if at least half of it has moved with the shift, and more of it than has stayed put.
- A phrase is marked as written differently, with those notes highlighted, only if none of its pitches has changed. A new clef is announced once, at the top, with each clef that the part had. Neither is called a change of pitch.

Concerts:
- A concert has a name, a date and up to 30 items. An item is a song and its singer, and may come twice. Confirming it in one place confirms it in both, and on the list.
- A refusal to publish names each item that has no release on the stands, and a refusal to remove a song or a singer names each concert that lists it.
- A withdrawn item keeps its place and says so in every booklet, even one that rested in it. A musician who's left out of an item's release reads "You rest".
- A booklet has each item's title and singer as they are in its release, or in its last one if it's withdrawn. The director's screen has them as they're called now.
- Concerts come above a musician's list, earliest date first and then by name. A past one stays until it's removed.
- A director's booklets are of the concert as published, so one that has never been published has none. If the draft's items differ, the director sees both lists.

Everywhere:
- Wherever names share a sentence or a list, an Arabic one is drawn whole, where a Latin one would be.
- Cancel or Escape closes a form and drops what was typed. A click outside it does nothing.
- The sample ensemble can only be loaded into an empty book, which has no concerts either. Its concert is a draft, dated two weeks ahead.
