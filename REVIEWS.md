# Reviews

## 2027-01-08, at 3958fe6

### Bugs
Both were seen in Chromium, against the built server.

**1. A paste that follows a slow Save is wiped from the worksheet, with no warning.**
- *Input.* A round has `風→wind` and `中→mid`, where → is a tab. On its worksheet, a scholar types `p uŋ 平` for 風 and presses Save. The save goes through, but the page's next requests for `/_calls/worksheet/sheet` take a few seconds, as on a bad connection. (I held just those requests, with DevTools' `Fetch` domain.) The page says "Saved 1 reading.", and Paste readings is enabled again. The scholar pastes `中→mid→ʈ→juwŋ→平→陟弓切` and presses Fill the rows, which fills 中's row. Then the slow reply arrives.
- *Right answer.* 中's row stays as an unsaved row, or the paste isn't taken until the Save is over. NOTES.md has even leaving with unsaved rows ask first, and nothing should drop them unasked.
- *What it did.* 中's row went blank, the footer said "0 unsaved rows", there was no notice, and leaving didn't ask. 中 had no reading.
- *Also.* A symbol key that's pressed during a Save is lost in the same way. With 1.5 s of latency on every request, press Save, click 中's final and press the ŋ key. The cell shows `ŋ`, and is then blanked with no notice. Text from the keyboard is kept, or quoted in a notice.

**2. Escape or a click outside Publish together discards the editor's ticks without asking.**
- *Input.* In a closed round where 東, 同 and 弓 agree, the editor opens Publish together and unticks 弓, so it says "2 ticked". They press Escape, or click outside the dialog.
- *Right answer.* It asks "Discard what you've entered?", as the dialogs for a new round and a paste do. NOTES.md says "Escape or a click outside a dialog asks before it discards what was entered."
- *What it did.* It closed at once. Opened again, it said "3 ticked", with 弓 among them. In a round of 200, that loses the meeting's choices of what to hold back, and an editor who doesn't notice publishes those characters for good.

### For the owner to decide
I saw each of these. They're as NOTES.md has them, or it leaves them open, but they could hurt someone.
1. **A character that has a reading can't be taken out of an open round,** though the ticket offers Take out in open rounds. This is NOTES.md's open question. If that reading's scholar has been disabled, it still blocks, and they can't sign in to withdraw it.
2. **A reading that's typed under the seal can be saved in the open.** If the editor takes a character out while a scholar is filling in its own screen, their Save goes through, and the other scholars see it at once. They're told only afterward, by "Your reading has been counted." A worksheet stops such a row.
3. **Nothing records what was entered under the seal.** Once a round is closed, a scholar can see the others' readings and change theirs to match. Before the first edition, nothing shows that they did, and the counts simply agree.
4. **A double that the app doesn't know gets no warning.** A scholar could take the name `Βo`, with a Greek capital, beside `Bo`, and editions credit people by name. The initials `k` and Cyrillic `к` were counted as a tie, with no warning of lookalikes.
5. **If someone else empties a round while an editor is being asked about Take out,** the screen and the question give way to "There's no such round." The ticket has them told that the character has left. Nothing is lost.

### What I tried, and found right
- **Counts.** For 300 random characters with 1 to 7 scholars, the download's published reading, labels and minority note matched a separate count.
- **Access.** Eleven calls each as a visitor, a member, a scholar, an editor and an admin gave away no sealed reading. Inviting an existing account and withdrawing an accepted invitation were refused. Signing in as someone else over an ended session showed none of the first person's worksheet.
- **Repeats and races.** Two take-outs raced a worksheet's Save 100 times, and just one of the three won each time. After a `kill -9`, the download and the seal were unchanged.
- **Odd text.** Formulas, quotes, line breaks and markup in the download, and a byte-order mark, a lone CR, quoted cells and repeated words in a paste.
- **Size.** A paste of 200 bad lines, a worksheet of 200 bad rows and 191 changed ticks each had all of them named. One character had 40 scholars. With 20,000 characters and 15 scholars, the server took 1.2 s for the list and 2.6 s for the download.
- **The page.** Reloading, Back and signing out on a worksheet, Zhuyin composition, a reading changed on another device, readings that change twice while publishing, emptying a round on a slow network, and the agenda in a narrow window and in print styles.

I didn't try real mail, backups, another browser or a real spreadsheet, and there was no Chinese font to check the glyphs with.
