# Ensemble Parts

A part book for a Cairo ensemble that moves each song to suit whoever is singing, quarter tones and all.

The director records what each instrument can play and each singer can reach, and types a song a phrase at a time, as in `D4 Ed F G` or `re4 mid fa sol`. The app ranks the shifts that fit a singer, moves an instrument's phrase by an octave where it has to, and says which note blocks each of the other shifts. The director releases one for each singer who has the song. Each musician then has their own part on a stave, with what has changed marked, and can play it back, print it, and say that they've read it. After a correction, **Update all**, under a song's **Releases**, releases it again for every singer whose release is out of date, each at the shift that they have.

A concert is a running order of songs and their singers. Once the director publishes it, each musician has one booklet of their parts, which follows the stands and prints in one go. The director sees which releases are missing or out of date, and who hasn't read them.

## Starting it

    ADMIN_EMAIL=you@example.com ADMIN_PASSWORD=a-long-password \
      SMTP=log SITE_URL=http://127.0.0.1:8081 stet run --watch

Open http://127.0.0.1:8081, sign in with those, and press **Load a sample ensemble**. It needs Node 22.15 or later.

To see a musician's side, invite a second account under **People**. `stet run` prints its link, which you open in a private window, to choose a password and sign in. Then, as the director, add it to an instrument under **Played by**, and release a song from its **Shifts**. For a booklet, open the sample's draft under **Concerts**, release each of its items, and publish it.

Joining is by invitation only, and a musician sees nothing until a director gives them a part. Directors invite people, and can demote or disable each other.

## What's proved
`stet prove` shows these for every input, trusting Stet's store and sign-in. A release is *on the stands* while it's the one that the musicians play from.

Three gaps apply to all of them:
- They're about the server. What the page draws, plays, prints and sends back isn't proved. The page has just two proofs: that each mark on a phrase is given a label, and that a part is summed up as "Nothing has changed" just when it has no marks.
- They say nothing of a call that panics, or that's refused as too large. An update or a booklet can be, at the sizes given at the end of this section.
- Except for "Update all", it's only tested that a director's valid change is accepted. Accounts and invitations are only tested too.

REVIEWS.md has the gaps that are known.

**The music**
- Shifting keeps every interval in a phrase exactly. A note's letter, accidental and octave add up to its pitch. Reading typed notes, and choosing between spellings such as G♯ and A♭, are only tested.
- Parts are made for any shift that everyone can manage, each with its performer's name and clef.
- A phrase moves by an octave only if it can't be played without that. If it could go either way, it goes toward where it was written, or down if both are as near.
- If a song has a sung phrase, the ranking has every shift that fits the singer, once, and no other, in the order that NOTES.md gives. Each has the right tonic, sung range and counts of strained notes and octave moves, and is blocked just when an instrument can't play it. Which instrument and note it blames is only tested.

**What can be saved.** These hold for every change, and are also checked at each save.
- A new release has the draft's title, maqam and tonic. Each performer has just their own phrases, in order, with every interval kept. The sung line moves by the shift alone, and is within the singer's range.
- Every part on the stands can be played by its instrument, even after that's edited.
- An instrument can't be removed while a song or the stands use it, nor a singer while a release for them is on the stands. Nor can a song or a singer while a concert lists it, as drafted or as published.
- A release is never edited, a new one replaces its singer's on the stands, and an older one is never put back.
- A release only leaves the stands when it's replaced or withdrawn, its song is removed, or an instrument can no longer play it.
- Drafting a song, or editing, publishing or removing a concert, changes no release or confirmation, and nothing on the stands.
- A concert is only published if it has items, and each has a release on the stands. What's published is a copy of its draft, which stays until the concert is published again or removed. That a refusal names the right items or concerts is only tested.
- Only a director can change instruments, singers, songs, releases or concerts. Nobody can say that someone else has read a part.

When a new version starts on an old book, it checks just the intervals, and that what's on the stands can be played.

**Releasing and withdrawing**
- A director's preview is for the singer and the shift that they picked, if that works. It names just those instruments that would lose their whole part. Which release its marks are against is only tested.
- What's released is what the director previewed. A song is only removed if its draft is as they saw it, and it has no newer release. These two rules and "Update all" compare checksums of the music, and it's only tested that different music gets a different checksum.
- A release never just repeats the one on the stands, whatever ids its phrases have, and the preview says "On the stands" just when it would.
- A withdrawal, or an instrument's edit, takes off only a release that the director named.
- Releasing or withdrawing for one singer leaves every confirmation and earlier release as it was, and every other singer's release on the stands.

**Update all**
- The question lists just the song's releases that are out of date, lowest number first, each with its singer and shift. Here "out of date" means that the same shift no longer works, or would now give a release that differs in anything but its phrases' hidden ids. The function behind the out-of-date warnings is proved to agree. That each screen uses it, and that typing a phrase back changes nothing but its id, are only tested.
- For each shift that still works, the question has the instruments that would lose their whole part.
- An update is made just when the question lists a release and is still as the director saw it, the song has a sung phrase, and each listed shift still works.
- It releases the draft for each listed singer, with the song's next numbers in that order and the one message, and replies with those numbers and singers. None of the song's releases is then out of date.
- It changes no singer's shift, and gives nobody a release who had none on the stands. Every confirmation stays, and so does each release that's up to date or of another song.
- Sending the same update again releases nothing.
- Its releases are saved in one change. That no musician is sent some without the rest, even in a race or a crash, is only tested.

**A musician's parts**
- A part goes only to a director or to its own performers, who can always open one that's on the stands. It has that release's clef, notes, names and words, or no notes if it has been withdrawn or left out.
- A musician's list covers just the instruments that they now play, and their own sung line. It has each song and singer for which one of those has ever been released, and no other.
- Nobody is shown as having read a part unless they said so of the release on the stands. That the director's list has every player is only tested.
- Drafting a song or a concert makes no difference to a musician's list, concerts, booklets, parts or account details, or to how one is refused. Only a director's call can open a draft.
- It's only tested that no reply gives away a piece of someone else's part, or their email address.

**Marks**
- A part is compared with itself in just the earlier releases that its reader may know, as NOTES.md gives them, or else with the song as written. If the reader picks one to compare with, that lasts only for the release that they're reading.
- A phrase is marked if it's new, or its pitches, spelling, name or words differ from any of those. If two have changed places, at least one is marked, and a phrase that has kept its place is never said to have a new one. Each phrase that has gone, and each earlier clef, is named once. But a release whose phrases all read the same gives no marks on them, even if some were removed and retyped.
- What a mark says of pitch, spelling, name, words and earlier notes is true of the release that it names. A phrase's marks go newest first, and releases that give the same one share it.
- A part has no marks just when its clef, and its phrases' order, names, words, pitches and spelling, are as in each of those releases. That trusts the store to give each phrase its own id.
- If a phrase has new notes, but as many as before, a mark picks out just those whose pitch differs from the one that was in their place, allowing for any move that it names. Its notes are also counted place by place to decide whether it has moved with the shift, but working out how far the shift took it is only tested.
- If the number of notes differs, nothing can say for sure which were added or dropped. The marks then leave as many notes unmarked as they can, so beside a repeated note the highlight may be on its neighbor. Those marks are only tested. So are naming another singer's release, and marking as few phrases as possible for a new order.

**Concerts**
- A concert is published with the name, date and items that the director saw, and is only removed if those are unchanged. What the director is told of each item's release and readers is only tested.
- A musician is told of just the published concerts that have an item on their list, earliest first, and can open those and no others. That the refusal is the same as for a concert that doesn't exist is only tested.
- Every booklet has the published name, date and items, in order. An item's title and singer are from a release for it, and it's called withdrawn just when none is on the stands.
- Under an item are just the reader's own parts in the release on the stands for its song and singer, with those notes and their usual marks. Only a director can ask for someone else's.

`stet test` opens the page as each kind of person and reads back the notes, figures and drawings. It compares the ranking with a plain search, and the parts with a plain model, over generated runs of edits, stale screens and calls that race. It compares the booklets with another model. It also tries lost replies, crashes and strangers. `stet test --scripts` runs a dozen releases of the longest song, an update of it for eight singers, and the longest concert, through the built server. It also opens a book that was saved when a song had one release on the stands. If Chromium is installed, it prints to PDF and reads back the staves, and checks where Arabic names are drawn on each screen.

A booklet comes in one reply, with all of its marks. Thirty of the longest song open with a dozen unconfirmed releases each, but with 70 each, in different keys, the server refuses the booklet as too large. Its parts still open one by one.

An update is saved in one change, which the store limits to 64 MiB. The longest song, with 30 instruments playing all of it, is updated for 20 singers in about a second. For 25 it's refused as too large and nothing is saved, so some have to be released by themselves first.

## Finding your way
- NOTES.md has the open questions and the rules.
- share/ has notes and ranges, which both sides use, and `bidi.isolate` for a name in a sentence. src/music/ shifts, ranks and marks changes, with no server in it.
- src/state.stet has what's saved and its rules, and src/access.stet and src/programmes.stet say who may see what. src/privacy.stet is only a proof. The other files in src/ export what the screens in site/src/ call.

The page uses Stet's dialogs, toasts, tabs, combobox, sortable list and data table. It leaves out diff_view, which compares text and can't mark notes on a stave, and range_slider, since a note's name is easier to type than to find among 216 steps. The ranked shifts are cards and not a data table, because their order is the answer and each has a drawing. A concert's items are a sortable list and not a data table, because the director sets their order.

## Putting it online
Stet's pages are experimental, and `stet doc KNOWN.pages` lists their known bugs.

For a hosting service, run `stet release --verify --target x86_64-linux-gnu` and then `stet deploy docker`, which adds a Dockerfile and out/backup. Ship everything in out/, and give it these settings. `stet doc DEPLOY BACKUPS` has the rest.
- HOST=0.0.0.0 serves other machines, and PORT is 8080 by default. HOSTS lists the names that people call it by, separated by commas, such as notes.example.com or a router's nas.lan or nas.fritz.box. The server refuses any other, apart from an address or a local name such as localhost.
- STET_BEHIND_PROXY=https says that a proxy in front of it handles TLS. With no proxy, as on a local network, set it to `none`. Passwords and cookies then travel unencrypted.
- DATA is the folder that it saves in, which has to be on a disk that lasts. After the first start, set DATA_THERE=1, so that it won't start empty if that disk is missing. Back it up with `out/backup --from FOLDER --to NEW_FOLDER`, and never with cp.
- A book from before concerts opens as it is, but the older version may refuse it afterwards, so back it up first.
- ADMIN_EMAIL and ADMIN_PASSWORD add a director. Use an address that's yours, since its mail can reset the password. If no director can sign in, a new address adds another.
- SMTP is the mail relay's HOST:PORT, and SMTP_LOGIN is user:password@HOST if it needs a login. MAIL_FROM is the sender's address, and SITE_URL is where a mail's links lead. Without mail, nobody can be invited.
