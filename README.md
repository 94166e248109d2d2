# Ensemble Parts

A part book for a Cairo ensemble that moves each song to suit whoever is singing, quarter tones and all.

The director records what each instrument can play and each singer can reach, and types a song a phrase at a time, as in `D4 Ed F G` or `re4 mid fa sol`. The app ranks the shifts that fit a singer, moves an instrument's phrase by an octave where it has to, and says which note blocks each of the other shifts. The director releases one. Each musician then has their own part on a stave, with what has changed marked, and can play it back, print it, and say that they've read it.

## Starting it

    ADMIN_EMAIL=you@example.com ADMIN_PASSWORD=a-long-password stet run --watch

Open http://127.0.0.1:8081, sign in with those, and press **Load a sample ensemble**. To see a musician's side, create a second account, whose code `stet run` prints, and add it to an instrument under **Played by**. It needs Node 22.15 or later.

Anyone can join, unless share/joining.stet says otherwise, but sees nothing until a director gives them a part. Directors can invite people, and can demote or disable each other.

## What's proved
`stet prove` shows these for every input. Those about what can be saved hold for every mutation, and are also checked at each save.

- Shifting keeps every interval in a phrase exactly, and so does every release. A note's letter, accidental and octave add up to its pitch. Reading typed notes, and drawing and sounding them, are only tested.
- No change can put a part on the stands that its instrument can't play, or take away from an instrument a note that a part there needs.
- A release's sung line moves by the shift alone, and is within the singer's range when it's released.
- A shift's parts have each performer's phrases, in order. A phrase moves by an octave only if it can't be played without that, and parts are made for any shift that everyone can manage. That a release has the parts which the director was looking at is only tested.
- If a song has a sung phrase, the ranking has every shift that fits the singer and no other, and shows one as blocked just when an instrument can't play it. What puts one shift above another is only tested.
- A release is never edited, and a new one replaces the one on the stands. A part that's looked up as current comes from that release, whoever is reading.
- Permission to read a part goes only to a director or its own performers, and only code that's given a director can open a draft. That the queries give nothing else away is only tested.
- Only a director can change instruments, singers, songs or releases, and nobody can say that someone else has read a part.
- Marking changes leaves the notes alone, and only calls a phrase unchanged if the earlier part has it at the same pitches. Choosing that earlier part, and which notes to highlight, are only tested.

Nothing about the page is proved. `stet test` opens it as each kind of person and reads back the notes, figures and drawings. It also tries races, lost replies, crashes, stale screens and strangers, and compares the ranking with a plain search. `stet test --scripts` also runs the longest song through the built server.

## Finding your way
- NOTES.md has the open questions and the rules.
- share/ has notes and ranges, which both sides use. src/music/ shifts, ranks and marks changes, with no server in it.
- src/state.stet has what's saved and its rules, and src/access.stet says who may see what. The other files in src/ export what the screens in site/src/ call.

The page uses Stet's dialogs, tabs, combobox, sortable list and data table. It leaves out diff_view, which compares text and can't mark notes on a stave, and range_slider, since a note's name is easier to type than to find among 216 steps. The ranked shifts are cards and not a data table, because their order is the answer and each has a drawing.

## Putting it online
Stet's pages are experimental, and `stet doc KNOWN.pages` lists their known bugs.

For a hosting service, run `stet release --verify --target x86_64-linux-gnu` and then `stet deploy docker`, which adds a Dockerfile and out/backup. Ship everything in out/, and give it these settings. `stet doc DEPLOY BACKUPS` has the rest.
- HOST=0.0.0.0 serves other machines, and PORT is 8080 by default. HOSTS lists the names that people call it by, separated by commas, such as notes.example.com or a router's nas.lan or nas.fritz.box. The server refuses any other, apart from an address or a local name such as localhost.
- STET_BEHIND_PROXY=https says that a proxy in front of it handles TLS. With no proxy, as on a local network, set it to `none`. Passwords and cookies then travel unencrypted.
- DATA is the folder that it saves in, which has to be on a disk that lasts. After the first start, set DATA_THERE=1, so that it won't start empty if that disk is missing. Back it up with `out/backup --from FOLDER --to NEW_FOLDER`, and never with cp.
- ADMIN_EMAIL and ADMIN_PASSWORD add a director. Use an address that's yours, since its mail can reset the password. If no director can sign in, a new address adds another.
- SMTP is the mail relay's HOST:PORT, and SMTP_LOGIN is user:password@HOST if it needs a login. MAIL_FROM is the sender's address, and SITE_URL is where a mail's links lead.
