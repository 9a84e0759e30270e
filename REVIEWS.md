# Reviews

## 2027-01-08, at 3958fe6

### Bugs
Both were seen in Chromium, against the built server.

**1. A paste that follows a slow Save is wiped from the worksheet, with no warning.**
- *Input.* A round has `風→wind` and `中→mid`, where → is a tab. On its worksheet, a scholar types `p uŋ 平` for 風 and presses Save. The save goes through, but the page's next requests for `/_calls/worksheet/sheet` take a few seconds, as on a bad connection. (I held just those requests, with DevTools' `Fetch` domain.) The page says "Saved 1 reading.", and Paste readings is enabled again. The scholar pastes `中→mid→ʈ→juwŋ→平→陟弓切` and presses Fill the rows, which fills 中's row. Then the slow reply arrives.
- *Right answer.* 中's row stays as an unsaved row, or the paste isn't taken until the Save is over. NOTES.md has even leaving with unsaved rows ask first, and nothing should drop them unasked.
- *What it did.* 中's row went blank, the footer said "0 unsaved rows", there was no notice, and leaving didn't ask. 中 had no reading.
- *Also.* A symbol key that's pressed during a Save is lost in the same way. With 1.5 s of latency on every request, press Save, click 中's final and press the ŋ key. The cell shows `ŋ`, and is then blanked with no notice. Text from the keyboard is kept, or quoted in a notice.

**2. Escape or a click outside Publish together discards the editor's ticks without asking.**
- *Input.* In a closed round where 東, 同 and 弓 agree, the editor opens Publish together and unticks 弓, so it says "2 ticked". They press Escape, or click outside the dialog.
- *Right answer.* It asks "Discard what you've entered?", as the dialogs for a new round and a paste do. NOTES.md says "Escape or a click outside a dialog asks before it discards what was entered."
- *What it did.* It closed at once. Opened again, it said "3 ticked", with 弓 among them. In a round of 200, that loses the meeting's choices of what to hold back, and an editor who doesn't notice publishes those characters for good.

### For the owner to decide
I saw each of these. They're as NOTES.md has them, or it leaves them open, but they could hurt someone.
1. **A character that has a reading can't be taken out of an open round,** though the ticket offers Take out in open rounds. This is NOTES.md's open question. If that reading's scholar has been disabled, it still blocks, and they can't sign in to withdraw it.
2. **A reading that's typed under the seal can be saved in the open.** If the editor takes a character out while a scholar is filling in its own screen, their Save goes through, and the other scholars see it at once. They're told only afterward, by "Your reading has been counted." A worksheet stops such a row.
3. **Nothing records what was entered under the seal.** Once a round is closed, a scholar can see the others' readings and change theirs to match. Before the first edition, nothing shows that they did, and the counts simply agree.
4. **A double that the app doesn't know gets no warning.** A scholar could take the name `Βo`, with a Greek capital, beside `Bo`, and editions credit people by name. The initials `k` and Cyrillic `к` were counted as a tie, with no warning of lookalikes.
5. **If someone else empties a round while an editor is being asked about Take out,** the screen and the question give way to "There's no such round." The ticket has them told that the character has left. Nothing is lost.

### What I tried, and found right
- **Counts.** For 300 random characters with 1 to 7 scholars, the download's published reading, labels and minority note matched a separate count.
- **Access.** Eleven calls each as a visitor, a member, a scholar, an editor and an admin gave away no sealed reading. Inviting an existing account and withdrawing an accepted invitation were refused. Signing in as someone else over an ended session showed none of the first person's worksheet.
- **Repeats and races.** Two take-outs raced a worksheet's Save 100 times, and just one of the three won each time. After a `kill -9`, the download and the seal were unchanged.
- **Odd text.** Formulas, quotes, line breaks and markup in the download, and a byte-order mark, a lone CR, quoted cells and repeated words in a paste.
- **Size.** A paste of 200 bad lines, a worksheet of 200 bad rows and 191 changed ticks each had all of them named. One character had 40 scholars. With 20,000 characters and 15 scholars, the server took 1.2 s for the list and 2.6 s for the download.
- **The page.** Reloading, Back and signing out on a worksheet, Zhuyin composition, a reading changed on another device, readings that change twice while publishing, emptying a round on a slow network, and the agenda in a narrow window and in print styles.

I didn't try real mail, backups, another browser or a real spreadsheet, and there was no Chinese font to check the glyphs with.

## 2027-01-08, a second look, at 0e373da
The code is the same as in the review above, so I looked where that didn't, and didn't try its two bugs again.

### Bugs
Both are in the search boxes, and were seen in Chromium, against the built server. Neither loses any data.

**1. Search says that a listed character isn't there, if it's typed in another of its forms.**
- *Input.* An editor adds `樂` "joy" in its compatibility form, U+F914, as text that's copied from a document may have it. On Characters, someone searches for the ordinary 樂, U+6A02.
- *Right answer.* Its row. NOTES.md says "A compatibility form or a variation selector doesn't make it another character."
- *What it did.* It said "No results". Yet adding U+6A02 "joy" was refused, with "That character is already listed with this meaning and period."
- *Also.* A search for 兀, U+5140, missed a listed U+FA0C, which is Big5's second code for it. A search for 葛 with the variation selector U+E0100 missed a listed plain 葛.

**2. Search finds some of the standings that the list shows, and says "No results" for others.**
- *Input.* Five scholars enter `k ang 平`, `k ang 平`, `g ang 上`, `g eng 平` and `g ong 去`, so the character's "Counts today" says "Differ". On Characters, search for `Differ`.
- *Right answer.* That row, since `Agree` and `Tied` find theirs. Otherwise it looks as if no counts differ, which is what the app is there to catch.
- *What it did.* It said "No results". The row was found by `split`, a word that the list never shows. The "Counts differ" tab does count such rows.
- *Also.* `Sealed` and `None yet`, in the same column, found nothing. Nor did `Open` or `Closed` on Rounds.

### For the owner to decide
I saw each of these. NOTES.md allows them or leaves them open, but they could hurt someone.
1. **Enter on a tick box in Publish together publishes for good.** In a round of three, Enter on the Publish together button opened the dialog with the first box focused. A second Enter, as from someone who meant to untick it, gave all three their editions. Holding the key down didn't.
2. **A worksheet can pass over a pasted line without naming it.** It's opened with 風 as `p uŋ 平`, and the scholar changes that to `f uŋ 平` on another device. They then paste `p uŋ 平` for 風, with a new reading for 中. Save says "Saved 1 reading.", marks nothing, and 風 goes back to `f uŋ 平`. NOTES.md allows that for a row that they "didn't touch", and a pasted row counts as untouched if its text is the same.
3. **A character's own screen doesn't ask before an unsaved reading is left,** as a worksheet does. After a reload, or a link and Back, the form is empty. A notice quotes the parts that were typed in, but not those that were entered only by the symbol keys. `ʈ ɑŋ 平`, entered wholly by them, went with no notice.
4. **Closing a round says "Every scholar has finished." while an invited scholar hasn't yet accepted.** That scholar can then never read under the seal.
5. **The handbook's next page opens at its end.** After a click on page 2, the 40th entry was in view, and the 21st to the 39th were above it, where a reader may miss them.
6. **Search doesn't look at published readings.** `ang` didn't find a row that showed `g ang 平`.

### What I tried, and found right
- **Mail,** through a stand-in relay on this machine. An invitation outlasted a relay that was down and a `kill -9`. None went to someone who was withdrawn or disabled meanwhile, and an address with a line break was refused. A link stopped working once it was used, a newer invitation was sent, or the password was changed.
- **Accounts.** Two admins demoted each other at once 25 times, and just one won each time. A restart didn't bring back a disabled admin, or promote a scholar whose address was in ADMIN_EMAIL. After a sign-out, the next person at the browser saw none of a half-typed reading.
- **Stored data.** Data from a232617, which is before rounds, came through with its edition, even with a word listed twice and a part that's refused today. A second server on the same folder refused to start. With the log cut inside a round's opening, the server warned, and dropped that round whole.
- **Work in progress.** A worksheet's unsaved rows outlasted a crash and a new release, and a publishing dialog's reason outlasted an ended session. Back and a reload never put text in the wrong row or round. Two devices on one reading, and two editors on one character's sources, were stopped and told.
- **Doing it twice.** A double click, a double tap and a quick second Enter didn't get past "this has changed" in a worksheet or in either way of publishing.
- **Paper and size.** The pages that I looked at of A4 PDFs, of the handbook and of a character, had nothing cut off at a page break. With 200 characters, 15 scholars and the browser slowed four times, a paste, a Save and publishing together each took under a second.

I didn't try backups, since this machine lacks the tool that `stet deploy docker` needs. Nor did I try mail over TLS, another browser, a real spreadsheet or a Chinese font.
