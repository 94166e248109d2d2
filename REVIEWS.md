# Reviews

## 2027-01-09, at c7a4e85
Three bugs. None loses data, shows anyone what isn't theirs, or releases a wrong note.

Each starts from the cases in TICKET.md. Layali's phrase A is `D4 Ed F G` and B is `G4 A Bb A`. Release 1 is for Dalia, as written, and release 2 is for Karim, down a tone.

### 1. A corrected note can go unhighlighted, while one that hasn't changed is highlighted
- **Input:** Retype A as `D4 Ed G G`, which changes only its third note. Press **Update all**, and open the Oud's part for either singer.
- **Right answer:** The third note is highlighted, and no other. SPEC.md has each part read "with changes marked", and the ticket's case 2 marks the note that was corrected.
- **What it did:** It highlighted the fourth note, which is the same as before, and drew the third as unchanged. The "Was" line does strike out the third. A player who goes by the highlight keeps playing the wrong note.
- **More cases:** Retyping A as `Ed4 Ed F G` highlights its second note, and not its first. Correcting `G4 F G G G G` to `G4 G G G G G` highlights the sixth, and not the second. Of 1,000 random one-note corrections, to short phrases with many repeated notes, 171 had the wrong highlight.

### 2. On paper, the stave is rubbed out behind every highlighted note
- **Input:** Retype A as `D4 Ed F A`, and B as `C5 D Eb F`, and update. Print the Oud's part from Chromium with its default of no background graphics. I printed to an A4 PDF.
- **Right answer:** Every note is on its five lines, as on the screen. README.md offers a part on a stave to print, and NOTES.md says that paper has the same marks.
- **What it did:** Each highlighted note is printed in a blank gap in the stave. That's A's last note, and all four of B's, so B has no lines under any of its notes. Their names are still printed. Booklets have the same gaps. With background graphics turned on, a part prints properly.

### 3. Removing a phrase and typing it back puts every release out of date
- **Input:** The Oud's player confirms release 1. Remove B, and add it again with the same name, notes and players, in the same place. Open **Releases**.
- **Right answer:** Nothing is out of date, and there's no **Update all**. By NOTES.md, a release is out of date if its shift would now give other parts, the parts on the stands can't be released a second time, and a retyped phrase isn't a change if the part reads just as it did.
- **What it did:** It said "2 releases are out of date", and the update made releases 3 and 4. The Oud's player had to confirm again. The Oud's, the Qanun's and Dalia's parts in release 3 all say "Nothing has changed since release 1."

### Known gaps, for the owner to decide
- **One singer can hold up a correction for everyone.** This is the open question in NOTES.md. It needn't be the correction that breaks their shift. I raised Karim's lowest note to D4 and then corrected A, and the update was refused for Dalia too. Karim kept a part with notes below his range, and wasn't told.
- **A very large update is refused in the store's words.** With 39 of the longest phrases and 30 instruments, it worked for 23 singers. For 24 the reply was "a change can write at most 67108864 bytes (max_change_bytes)…", which doesn't tell the director to release some by themselves. Doing that works, but those singers' releases then arrive before the rest.
- **A very large booklet doesn't open.** With 30 items of the longest song, it took 5 s with 60 unconfirmed releases in different keys, and was refused with 70.

### What I tried
I read the server and the page, and used scenes, the built server and Chromium. Apart from the above, these all behaved:
- **Updates:** a double press, Escape while it's being sent, and a message that's too long. Another director editing or updating while the question was open, or updating during a withdrawal or a song's removal. A part and a booklet left open through one.
- **Races and restarts:** 100 rounds of three callers sending the same update while a fourth read the list. Each made one update, and nobody saw part of one. Killing the server after large updates, and after removing their song.
- **Outsiders:** a visitor, an account with no part, another instrument's player and another singer, on updates, parts, confirmations and booklets. Inviting an address that has an account.
- **Odd text:** solfège, signs, notes at and beyond both ends of the keyboard, Arabic names and words, and a concert in the year 9999.
- **Paper:** A4, A5 and landscape, with a phrase that crosses a page break.
- **Size:** 200 songs for 4 singers and 15 instruments, with 2,400 releases. The lists of songs, parts and concerts each took under half a second, and a restart 2 s.

I didn't listen to the playback, send real mail, or try another browser.
