# Reviews

Bugs 1 to 5 below have been fixed, and so has the hidden move in the second review's gaps. The owner has chosen to leave the other gaps as they are.

## 2027-01-09, at c7a4e85
Three bugs. None loses data, shows anyone what isn't theirs, or releases a wrong note.

Each starts from the cases in TICKET.md. Layali's phrase A is `D4 Ed F G` and B is `G4 A Bb A`. Release 1 is for Dalia, as written, and release 2 is for Karim, down a tone.

### 1. A corrected note can go unhighlighted, while one that hasn't changed is highlighted
- **Input:** Retype A as `D4 Ed G G`, which changes only its third note. Press **Update all**, and open the Oud's part for either singer.
- **Right answer:** The third note is highlighted, and no other. SPEC.md has each part read "with changes marked", and the ticket's case 2 marks the note that was corrected.
- **What it did:** It highlighted the fourth note, which is the same as before, and drew the third as unchanged. The "Was" line does strike out the third. A player who goes by the highlight keeps playing the wrong note.
- **More cases:** Retyping A as `Ed4 Ed F G` highlights its second note, and not its first. Correcting `G4 F G G G G` to `G4 G G G G G` highlights the sixth, and not the second. Of 1,000 random one-note corrections, to short phrases with many repeated notes, 171 had the wrong highlight.

### 2. On paper, the stave is rubbed out behind every highlighted note
- **Input:** Retype A as `D4 Ed F A`, and B as `C5 D Eb F`, and update. Print the Oud's part from Chromium with its default of no background graphics. I printed to an A4 PDF.
- **Right answer:** Every note is on its five lines, as on the screen. README.md offers a part on a stave to print, and NOTES.md says that paper has the same marks.
- **What it did:** Each highlighted note is printed in a blank gap in the stave. That's A's last note, and all four of B's, so B has no lines under any of its notes. Their names are still printed. Booklets have the same gaps. With background graphics turned on, a part prints properly.

### 3. Removing a phrase and typing it back puts every release out of date
- **Input:** The Oud's player confirms release 1. Remove B, and add it again with the same name, notes and players, in the same place. Open **Releases**.
- **Right answer:** Nothing is out of date, and there's no **Update all**. By NOTES.md, a release is out of date if its shift would now give other parts, the parts on the stands can't be released a second time, and a retyped phrase isn't a change if the part reads just as it did.
- **What it did:** It said "2 releases are out of date", and the update made releases 3 and 4. The Oud's player had to confirm again. The Oud's, the Qanun's and Dalia's parts in release 3 all say "Nothing has changed since release 1."

### Known gaps, for the owner to decide
- **One singer can hold up a correction for everyone.** This is the open question in NOTES.md. It needn't be the correction that breaks their shift. I raised Karim's lowest note to D4 and then corrected A, and the update was refused for Dalia too. Karim kept a part with notes below his range, and wasn't told.
- **A very large update is refused in the store's words.** With 39 of the longest phrases and 30 instruments, it worked for 23 singers. For 24 the reply was "a change can write at most 67108864 bytes (max_change_bytes)…", which doesn't tell the director to release some by themselves. Doing that works, but those singers' releases then arrive before the rest.
- **A very large booklet doesn't open.** With 30 items of the longest song, it took 5 s with 60 unconfirmed releases in different keys, and was refused with 70.

### What I tried
I read the server and the page, and used scenes, the built server and Chromium. Apart from the above, these all behaved:
- **Updates:** a double press, Escape while it's being sent, and a message that's too long. Another director editing or updating while the question was open, or updating during a withdrawal or a song's removal. A part and a booklet left open through one.
- **Races and restarts:** 100 rounds of three callers sending the same update while a fourth read the list. Each made one update, and nobody saw part of one. Killing the server after large updates, and after removing their song.
- **Outsiders:** a visitor, an account with no part, another instrument's player and another singer, on updates, parts, confirmations and booklets. Inviting an address that has an account.
- **Odd text:** solfège, signs, notes at and beyond both ends of the keyboard, Arabic names and words, and a concert in the year 9999.
- **Paper:** A4, A5 and landscape, with a phrase that crosses a page break.
- **Size:** 200 songs for 4 singers and 15 instruments, with 2,400 releases. The lists of songs, parts and concerts each took under half a second, and a restart 2 s.

I didn't listen to the playback, send real mail, or try another browser.

## 2027-01-09, a second review, at 79f58ee
Two more bugs, both small. Neither loses data, shows anyone what isn't theirs, or releases a wrong note. The code hasn't changed since the review above, so its three are still open, and these are numbered after them.

### 4. With Arabic names, a list of releases puts songs in their singers' places
- **Input:** Add these songs and singers, with their names in Arabic. Give each song the phrase `D4 Ed F G`, sung, and played by a Nay that has every note. Release each for its singer, as written. In Chromium, edit the Nay, and press **Piano keys** and then **Save**.

  | Song | Typed as | Singer | Typed as |
  |-|-|-|-|
  | Layali | ليالي | Dalia | داليا |
  | Sabah | صباح | Karim | كريم |
  | Bab | باب | Nour | نور |

- **Right answer:** The question reads `“Layali” for Dalia, “Sabah” for Karim, “Bab” for Nour`, as it does with Latin names. NOTES.md says that each release to be withdrawn is named by its song and singer, and the director agrees on the strength of that.
- **What it did:** From left to right, the screen has `“Layali” for Sabah“ ,Dalia” for Bab“ ,Karim” for Nour`. Each singer has changed places with the next song, unless a line happens to break between them. The right releases are counted, and the text is only wrong as it's drawn, so a test that reads the text back won't see it.
- **Another case:** Before releasing, publish a concert of the first two. The refusal is drawn as `“Layali” for Sabah“ ,Dalia” for Karim`.

### 5. Swapping two verses marks the refrain between them, and not the verse that now comes first
- **Input:** A song has Verse 1 (`D4 Ed F G`), Refrain (`G4 A Bb A`) and Verse 2 (`F4 Ed D`), all sung, and played by the Oud. Release it, and have the Oud's player confirm. Swap the verses, release it again at the same shift, and open the Oud's part.
- **Right answer:** The Refrain is unmarked, since it's still second, between the two verses. NOTES.md says, "If two phrases change places, just one of them is marked." Marking both verses would be true too, though NOTES.md would then have to say so.
- **What it did:** The Refrain and Verse 1 are marked "New place in the order". Verse 2, which has gone from last to first, is drawn as unchanged.
- **More cases:** Going from A B C D to A D C B marks C and B, and not D. Going to D B C A marks both D and A, which is sensible, but isn't what NOTES.md says.

### Known gaps, for the owner to decide
- **A new shift and a correction in one release can hide the move.** `F4 G A` was released as written, retyped as `F4 G Bb`, and released up a tone. The part has G4 A4 C5, with only C5 highlighted and no "Moved up 1 tone", though all three notes differ from those that were in their places. The heading has the new key, and the "Was" line strikes out F4. This follows the rule in NOTES.md, since as many notes seem to have stayed put as have moved.
- **A message is lost to anyone who hasn't read it before the next release.** Release 1 said "Play A twice", and release 2 had no message. A player who hadn't confirmed release 1 got their marks since it, but their part didn't have its message. "Update all" with a blank message would do that for every singer.
- **A few keys are spelled with one letter twice.** There are no double flats, and the tonic is always A♭ and never G♯. So Hijaz shifted there begins A♭ A C D♭, and Bayati A♭ A½♯ C♭ D♭. The pitches are right.
- **The largest booklets are slow in the browser.** README.md says that 30 of the longest song open. In Chromium, with one release each, that took 14 s by a link and 28 s by its address, and 171 s to print to a PDF. Twenty songs of 20 phrases of 24 notes took 2 s, 4 s and 11 s.

### What I tried
I looked at what the first review doesn't mention, using the built server and Chromium. Apart from the above, these all behaved:
- **Music:** ten maqamat under 24 shifts each. The phrase and note that's blamed for 1,254 blocked shifts, on random instruments. The frequencies that a phrase is played at, quarter tone included.
- **Forms:** two directors editing one phrase, and saving one unchanged. Cancelling an instrument's withdrawal, and a new release while that question was open. A reload while typing, the pickers for players and songs, dragging an item, and a double click on taking one out.
- **Screens:** notes on their lines from 200 to 1,200 pixels wide, solfège after a reload, a concert's date in three time zones, printing from dark mode, and a history of 27 releases.
- **Accounts:** invitations through a mail relay on this machine, with the relay down and the server killed before one went. A repeated and a deleted invitation. Disabling, demoting or taking a part from someone whose page was open, and Back after signing out. A new ADMIN_EMAIL, and a musician's.
- **Storage:** a part left open through a restart, and a second server on the same folder. A folder that's missing, damaged or reached through a link. With its log cut short, the server starts with what's left, and says so in its own log.

I didn't try another browser. Nor did I try a backup, since `stet deploy docker` needs a tool that this copy of Stet doesn't have.

### The gate sometimes fails in test/play.sh
It failed once on this review's commit, with `screenshots.mjs stopped: Error: ENOTEMPTY: directory not empty, rmdir '…/browser-…/Default'`. That's the toolchain's runner removing its temporary browser profile, probably while Chromium is still writing to it. The gate's tests then passed 15 times out of 15. With every core busy, play.sh failed the same way once in 29 runs by itself, so the other scripts aren't needed to cause it. The script is still the starter's, unchanged.
