# Ensemble Parts

A part book for a Cairo ensemble that moves each song to suit whoever is singing, quarter tones and all.

The director records what each instrument can play and each singer can reach, and types a song a phrase at a time, as in `D4 Ed F G` or `re4 mid fa sol`. The app ranks the shifts that fit a singer, moves an instrument's phrase by an octave where it has to, and says which note blocks each of the other shifts. The director releases one for each singer who has the song. Each musician then has their own part on a stave, with what has changed marked, and can play it back, print it, and say that they've read it. After a correction, **Update all**, under a song's **Releases**, releases it again for every singer whose release is out of date, each at the shift that they have.

A concert is a running order of songs and their singers. Once the director publishes it, each musician has one booklet of their parts, which follows the stands and prints in one go. The director sees which releases are missing or out of date, and who hasn't read them.

## Starting it

    ADMIN_EMAIL=you@example.com ADMIN_PASSWORD=a-long-password \
      SMTP=log SITE_URL=http://127.0.0.1:8081 stet run --watch

Open http://127.0.0.1:8081, sign in with those, and press **Load a sample ensemble**. It needs Node 22.15 or later.

To see a musician's side, invite a second account under **People**. `stet run` prints its link, which you open in a private window, to choose a password and sign in. Then, as the director, add it to an instrument under **Played by**, and release a song from its **Shifts**. For a booklet, open the sample's draft under **Concerts**, release each of its items, and publish it.

Joining is by invitation only, and a musician sees nothing until a director gives them a part. Directors invite people, and can demote or disable each other.

## What's proved
`stet prove` shows these for every input, trusting Stet's store and sign-in. They say nothing of a call that panics.

**The music**
- Shifting keeps every interval in a phrase exactly. A note's letter, accidental and octave add up to its pitch. Reading typed notes, choosing their spelling, and drawing and sounding them are only tested.
- Parts are made for any shift that everyone can manage, each with its performer's name and clef. A phrase moves by an octave only if it can't be played without that, and then back toward where it was written, or else down.
- If a song has a sung phrase, the ranking has every shift that fits the singer, once, and no other, in the order that NOTES.md gives. Each has the right tonic, sung range and counts of strained notes and octave moves, and is blocked just when an instrument can't play it. Which instrument and note it blames is only tested.

**What can be saved.** These hold for every mutation, and are also checked at each save.
- A new release has the draft's heading, and each performer's phrases in order with every interval kept, and no others. Its sung line moves by the shift alone, and is within the singer's range.
- Every part on the stands can be played by its instrument, even after that's edited. An instrument stays while a song or the stands use it, and a singer while a release for them is on the stands.
- A release is never edited, a new one replaces its singer's on the stands, and an older one is never put back.
- A change that adds or edits a draft leaves every release, and what's on the stands, as it was. A release only comes off by being replaced for its singer, by a withdrawal that changes nothing else in the book, with its song, or once an instrument can't play it.
- A published concert is its draft as that then was. It had items, and each had a release on the stands. It changes only by being published again, or by going with its concert.
- Editing, publishing or removing a concert leaves every release and confirmation, and what's on the stands, as it was. A song or a singer stays while a concert lists it, as drafted or as published. That the refusals name the right items and concerts is only tested.
- Only a director can change instruments, singers, songs, releases or concerts. Nobody can say that someone else has read a part.

When a new version starts on old rows, it checks just the intervals, and that what's on the stands can be played.

**What people are sent**
- A director's preview is for the singer and the shift that they picked, if that works. It comes with the fingerprint of the parts that it shows, and what's released has the fingerprint that's sent back. A song is only removed if its draft has the fingerprint that the director saw, and it has no newer release. That different parts or drafts have different fingerprints is only tested, and so is what the preview's marks are against.
- The preview comes with the names of just those instruments that have a part in this singer's release on the stands, and would have none.
- A withdrawal, or an instrument's edit, takes off only a release that the director named.
- Releasing or withdrawing for one singer leaves every confirmation and earlier release as it was, and every other singer's release on the stands.
- The question before an update has just the song's releases that are out of date, lowest number first, each with its singer and shift. If that shift still works, it has the instruments that would lose their part too. It allows the update just when it lists a release, the song has a sung phrase, and each of those shifts still works. How the page words that, and that it names each instrument once, are only tested.
- An update is made just when it's allowed, and the question is still as the director saw it. It releases the draft for each of those singers, with the song's next numbers in that order and the one message, and returns those numbers and singers. None of the song's releases is then out of date.
- An update changes no singer's shift, and gives nobody a release who had none on the stands. Every confirmation stays, and so does each release that's up to date or of another song. Once it's made, the song has a newer release than the question had, so the same request can't release again. Its releases are one change to the store. That no musician is sent part of one, even in a race or a crash, is only tested.
- A part goes only to a director or its own performers, and they're never refused one that's on the stands. It has the notes, names and words that are there, or no notes if it has been withdrawn or left out. A musician's list has an entry for each song, singer and part that a release has given them, and no other.
- A musician's marks are against just the releases that they may know, as NOTES.md gives them, unless they chose one while reading this release. They come from their own part in those releases, and from nothing else. Naming another singer's release is only tested.
- A phrase is marked if it's new, or its pitches, spelling, name or words differ from any of those. If two have changed places, at least one is marked. Each phrase that has gone, and each other clef, is named once. The one exception is a release whose phrases all read the same, which gives no marks for them.
- What a mark says of pitch, spelling, name, words and earlier notes is true of the release that it names. A phrase's marks go newest first, and releases that give the same one share it. In a phrase with new pitches, which notes are highlighted and how far it's said to have moved are only tested. So is that as few phrases as possible are marked as moved in the order.
- A part has no marks just when its clef, and its phrases' order, names, words, pitches and spelling, are as in each of those releases. That takes it as given that no two phrases have the same id.
- Nobody is shown as having read a part unless they said so of the release on the stands. That the page stops them if that has just changed, and that the director's list has every player, are only tested.
- A concert is published with the name, date and items that the director sent back as seen, and is only removed if those are unchanged. What the director is told of each item's release and readers is only tested.
- A musician is told of just the published concerts that have an item on their list, earliest first, and can open those and no others. That the refusal is the same as for a concert that doesn't exist is only tested.
- Every booklet has the published name, date and items, in order. An item's title and singer are from a release for it, and it's called withdrawn just when none is on the stands.
- Under an item are just the reader's own parts in the release on the stands for its song and singer, with those notes and their usual marks. Only a director can ask for another's.
- Adding or editing a song or a concert's draft makes no difference to a musician's list, concerts, booklet, part or account details, or to how one is refused. No export can open a draft without being given a director. That a reply gives away nothing of someone else's part or email address is only tested.

That the directors' mutations accept every valid request is only tested, and so is all that's about accounts and invitations. On the page, it's only proved that each of a phrase's marks is given a badge's text, and that a part is summed up as "Nothing has changed" just when it has no marks.

`stet test` opens the page as each kind of person and reads back the notes, figures and drawings. It compares the ranking with a plain search, and the parts with a plain model, over generated runs of edits, stale screens and calls that race. It compares the booklets with another model. It also tries lost replies, crashes and strangers. `stet test --scripts` runs a dozen releases of the longest song, an update of it for eight singers, and the longest concert, through the built server. It also opens a book that was saved when a song had one release on the stands.

A booklet comes in one reply, with all of its marks. Thirty of the longest song open with a dozen unconfirmed releases each, but with 90 each, in different keys, the server refuses the booklet as too large. Its parts still open one by one.

An update is saved in one change, which the store limits to 64 MiB. The longest song, with 30 instruments playing all of it, is updated for 20 singers in about a second. For 25 it's refused as too large and nothing is saved, so some have to be released by themselves first.

## Finding your way
- NOTES.md has the open questions and the rules.
- share/ has notes and ranges, which both sides use. src/music/ shifts, ranks and marks changes, with no server in it.
- src/state.stet has what's saved and its rules, and src/access.stet and src/programmes.stet say who may see what. src/privacy.stet is only a proof. The other files in src/ export what the screens in site/src/ call.

The page uses Stet's dialogs, toasts, tabs, combobox, sortable list and data table. It leaves out diff_view, which compares text and can't mark notes on a stave, and range_slider, since a note's name is easier to type than to find among 216 steps. The ranked shifts are cards and not a data table, because their order is the answer and each has a drawing. A concert's items are a sortable list and not a data table, because the director sets their order.

## Putting it online
Stet's pages are experimental, and `stet doc KNOWN.pages` lists their known bugs.

For a hosting service, run `stet release --verify --target x86_64-linux-gnu` and then `stet deploy docker`, which adds a Dockerfile and out/backup. Ship everything in out/, and give it these settings. `stet doc DEPLOY BACKUPS` has the rest.
- HOST=0.0.0.0 serves other machines, and PORT is 8080 by default. HOSTS lists the names that people call it by, separated by commas, such as notes.example.com or a router's nas.lan or nas.fritz.box. The server refuses any other, apart from an address or a local name such as localhost.
- STET_BEHIND_PROXY=https says that a proxy in front of it handles TLS. With no proxy, as on a local network, set it to `none`. Passwords and cookies then travel unencrypted.
- DATA is the folder that it saves in, which has to be on a disk that lasts. After the first start, set DATA_THERE=1, so that it won't start empty if that disk is missing. Back it up with `out/backup --from FOLDER --to NEW_FOLDER`, and never with cp.
- A book from before concerts opens as it is, but the older version may refuse it afterwards, so back it up first.
- ADMIN_EMAIL and ADMIN_PASSWORD add a director. Use an address that's yours, since its mail can reset the password. If no director can sign in, a new address adds another.
- SMTP is the mail relay's HOST:PORT, and SMTP_LOGIN is user:password@HOST if it needs a login. MAIL_FROM is the sender's address, and SITE_URL is where a mail's links lead. Without mail, nobody can be invited.
