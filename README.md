# Ensemble Parts

This is a part book for a Cairo ensemble. It moves each song higher or lower to suit whoever is singing, quarter tones and all, and gives every musician a part that their instrument can play.

A director records what each instrument can play and each singer can reach, and types a song a phrase at a time, as in `D4 Ed F G` or `re4 mid fa sol`. The app ranks the shifts that fit a singer, and the director releases one. That release is then *on the stands*, which means that it's the one that everyone plays from for that singer. Each musician reads their own part on a stave, with what has changed marked, and can play it back, print it, and say that they've read it.

After a correction, **Update all** releases the song again for every singer whose release is out of date. A director can also publish a concert, which gives each musician one booklet of their parts in running order.

## Releasing your first song
You need Stet, and Node 22.15 or later. Start the server from this folder:

    ADMIN_EMAIL=you@example.com ADMIN_PASSWORD=a-long-password \
      SMTP=log SITE_URL=http://127.0.0.1:8081 stet run --watch

1. Open http://127.0.0.1:8081, and sign in as `you@example.com` with the password `a-long-password`.
2. Press **Load a sample ensemble**, open **Layali al-Nil**, and press **Shifts**. The song is written in Bayati on D. The best shift for Dalia is listed first and is already chosen: **Bayati on A, down 2½ tones**.
3. Press **Release**, and then **Release to everyone**. The page says "Release 1 is on the stands".
4. Press **Oud** to read its part. Each phrase is marked "Moved down 2½ tones", and the Verse now has these notes:

       A3 B½♭3 C4 D4 D4 E4 D4 C4 B½♭3 C4 D4
       Was D4 E½♭4 F4 G4 G4 A4 G4 F4 E½♭4 F4 G4

To see the same part as a musician, invite someone under **People**. The server prints their link, which you open in a private window to choose a password and sign in. Then, as the director, edit the Oud under **Instruments** and add them to **Played by**. The song appears under their **My parts**.

People join only by invitation. Directors can demote or disable each other.

## Limits
- **The largest updates are refused.** The longest song, played by 30 instruments, can be updated for 20 singers but not for 25. Nothing is saved then, so release some of them by themselves first.
- **The largest booklets are refused, and very large ones are slow.** A booklet of 30 of the longest song has taken up to half a minute to open in Chromium, and three minutes to print. If each has 70 unconfirmed releases in different keys, it's refused, though its parts still open one by one.
- **A part shows only its own release's message.** A musician who missed a release doesn't see the message that came with it.
- **A few keys are spelled with one letter twice.** Hijaz shifted to A♭ begins A♭ A C D♭, since there are no double flats. The pitches are right.
- **If a phrase gains or loses notes, the highlight may be on a repeated note's neighbor.** Nothing can say for sure which of the two was added.

## What's proved
`stet prove` shows these of the server, for every input. The proofs trust Stet's store and sign-in, and say nothing of a call that panics or is refused as too large.

- **Notes.** A release keeps every interval in each phrase. Its sung line moves by the shift alone, and is in the singer's range when it's released. An instrument's phrase moves by an octave only if it has to, and every part on the stands can be played, even after its instrument is edited.
- **Ranking.** A song that has a sung phrase is ranked with just the shifts that fit the singer, in the order that NOTES.md gives. A shift is blocked just when an instrument can't play it.
- **Releases.** A release gives each performer just their phrases of the draft, and has the checksum of the parts that the director previewed. It replaces its singer's release on the stands and no other, and is never edited or put back. Drafting changes nobody's part.
- **Updates.** "Update all" replaces just the song's releases that are out of date, and keeps each singer's shift. Sending it again releases nothing.
- **Access.** Only a director can open a draft, or change the instruments, singers, songs, releases or concerts. A part goes only to a director or its own performers, and its notes are those on the stands. Nobody can say that someone else has read a part.
- **Marks.** A part's usual marks leave a phrase unmarked only if every release that its reader may know has a phrase with the same name, words and notes. If a phrase has new pitches but as many notes as before, just those that differ are picked out, allowing for any move that the mark names. A phrase that has kept its place is never said to have a new one.
- **Concerts.** A concert is published as the director saw it, and only if each item has a release on the stands. A musician can open just the published concerts that have an item on their list. Their booklet has its items in order, with their own parts from the stands.

## What's only tested
`stet test` checks the following, mostly by opening the page as each kind of person, and by comparing the server with plain models over generated edits.

- The page draws, plays and prints what the server gives it, and sends back what the person saw.
- Typed notes are read correctly, and shifted ones are spelled from the new tonic. A blocked shift blames the right instrument and note.
- A director's valid changes are accepted, and each refusal names the right things.
- Different music gets a different checksum, and typing a phrase back as it was puts nothing out of date.
- The marks are right for a phrase that gains or loses notes, and a new order marks as few phrases as it can.
- The director is shown everyone who has yet to read a part.
- Accounts and invitations work, and no reply gives away a piece of someone else's part or their email address.
- Races, lost replies and crashes never release anything twice, or send a musician part of an update.

`stet test --scripts` also runs the longest song and concert through the built server, and opens a book that an older version saved. If Chromium is installed, it reads the staves back from a printed PDF, and checks where Arabic names are drawn. No other browser is tried.

## Finding your way
- NOTES.md has the rules, and AGENTS.md says how to work on the code.
- share/ has what both sides use, such as notes, ranges and wording. src/music/ shifts, ranks and marks changes, with no server in it.
- src/state.stet has what's saved, and src/rules.stet the rules that every change has to pass. src/access.stet and src/programmes.stet say who may see what.
- src/draft_parts.stet works out what a draft would release now, and so which releases are out of date. The files that src/routes.stet lists export what the screens in site/src/ call.

The page uses Stet's dialogs, toasts, tabs, combobox, sortable list and data table. It leaves out diff_view, which compares text and can't mark notes on a stave, and range_slider, since a note's name is easier to type than to find among 216 steps. The ranked shifts are cards and not a data table, because their order is the answer and each has a drawing. A concert's items are a sortable list and not a data table, because the director sets their order.

## Putting it online
Stet's pages are experimental, and `stet doc KNOWN.pages` lists their known bugs.

For a hosting service, run `stet release --verify --target x86_64-linux-gnu` and then `stet deploy docker`, which adds a Dockerfile and out/backup. Ship everything in out/, and give it these settings. `stet doc DEPLOY BACKUPS` has the rest.
- HOST=0.0.0.0 serves other machines, and PORT is 8080 by default. HOSTS lists the names that people call it by, separated by commas, such as notes.example.com or a router's nas.lan or nas.fritz.box. The server refuses any other, apart from an address or a local name such as localhost.
- STET_BEHIND_PROXY=https says that a proxy in front of it handles TLS. With no proxy, as on a local network, set it to `none`. Passwords and cookies then travel unencrypted.
- DATA is the folder that it saves in, which has to be on a disk that lasts. After the first start, set DATA_THERE=1, so that it won't start empty if that disk is missing. Back it up with `out/backup --from FOLDER --to NEW_FOLDER`, and never with cp.
- A book from before concerts opens as it is, but the older version may refuse it afterwards, so back it up first.
- ADMIN_EMAIL and ADMIN_PASSWORD add a director. Use an address that's yours, since its mail can reset the password. If no director can sign in, a new address adds another.
- SMTP is the mail relay's HOST:PORT, and SMTP_LOGIN is user:password@HOST if it needs a login. MAIL_FROM is the sender's address, and SITE_URL is where a mail's links lead. Without mail, nobody can be invited.
