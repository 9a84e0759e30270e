# Notes

## Rules that always hold
**Who may do what.** Nobody sees or does more than their row gives them.

| Who | Sees | Does |
|-|-|-|
| A visitor | The sign-in page | Nothing. The group is by invitation |
| A member | Every character and edition. Once a character is published, all of its readings and counts, even later ones | Reads, prints and downloads |
| A scholar | Those, the rounds, who has entered a reading, and all readings and counts that aren't sealed | Enters, changes and withdraws their own readings, and nobody else's |
| An editor | What a scholar sees | Keeps the list of characters and their sources, opens and closes rounds, takes characters out of them, and publishes. Never votes |
| An admin | Those, and people's email addresses | What an editor does. Invites people, gives roles and disables accounts |

**Counting**
- A scholar has one reading of a character, in three parts: initial, final and tone.
- Parts are compared as exact text. `kh`, `Kh` and `kʰ` are three initials.
- A whole reading wins if it has more scholars behind it than any other, and so does each part. There's no quorum, and a winner needn't have a majority.
- A tie stays unresolved, and nobody can give it a winner. The assembled reading is the three winning parts, so if any part is tied, there's none.
- An assembled reading that no scholar entered says so wherever it's shown, printed or downloaded.
- A reading is never moved to another word: a character's form, meaning and period don't change, and it can't be removed while it has a reading or an edition.

**Publishing**
- An edition never has a reading that won neither count. If one count is tied, the editor may publish the other's winner, even an assembled reading that's one of the tied whole readings, and the edition still shows the tie. They may also publish any tie as unresolved, with no reading.
- Unless the two counts agree, an edition gives a reason.
- An edition holds every reading as it stood, with its evidence and the name that its scholar had then. Each one that isn't the published reading is in the minority note.
- A character's editions are numbered from 1, with no gap. Each has at least one scholar's reading, and says who published it and when.
- Nobody publishes on readings that changed after they last saw them. A scholar's new name counts as a change.
- Only a press of the Publish button publishes, in either dialog. Publishing together gives first editions, with no reason, to just the ticked characters, whose counts have to agree.
- An edition is never changed or removed. A correction is a new edition.

**Rounds**
- A character is in at most one round, which it joins with no reading and no edition. It leaves only by being removed or taken out, and an emptied round goes. A closed round never reopens.
- Until a round is closed, nothing that anyone is sent, even a refusal, depends on what another scholar's reading or evidence in it says. So none of its characters is published, and one that has a reading can't be taken out.
- A member can't tell that there's a round. To them, a sealed character is like any other that's under study.
- Taking a character out changes none of its sources, readings or editions, and no other character's place.
- Opening a round, saving a worksheet and publishing together each happen whole or not at all. They save no reading or edition that the same person couldn't have saved one character at a time.
- A worksheet's Save never withdraws a reading, and never drops what the scholar entered after pressing it. That stays as an unsaved row, even if the row was being saved or has left the round, and the next Save doesn't take the last one for a change made elsewhere.

**Search**
- On Characters and Rounds, search tells nobody anything that their list doesn't show them. It finds a row by the standing that it shows to that person, in upper or lower case, and by no other word for it. It finds a character by every form that adding treats as the same, and the row shows the form that was saved. It looks in every column but Published, even one that the person has hidden.

## Other rules that a user would notice
**Words and names**
- A character can be listed again with another meaning or period, but not with the same ones. A compatibility form or a variation selector doesn't make it another character, and meanings are compared as names are. Pasted words are compared in the same way.
- Spellings that look alike, such as `g` and `ɡ`, or `k'` and `k’`, get a warning, and are counted apart. The app knows only the doubles that share/look.stet lists, so a Greek `Β` passes beside a Latin `B`.
- Nobody can take a name that someone else has now, even in another case, with other spaces between its words, with invisible characters or with those doubles. A new name is refused if it has an invisible character other than a plain space, a joiner or a variation selector. An admin whom the settings add is called Admin, or else Admin 2 and so on.

**Readings**
- A part is 1 to 24 characters, saved as typed. One that has a space or an invisible character is refused, since it would split a vote unseen. A part that's absent is written `∅`.
- A symbol key adds to the end of its part, wherever the caret is.
- On a character's own screen, the form takes no entries while it's being saved. Its symbol keys are disabled, and a notice quotes whatever is typed or pasted meanwhile.
- Scholars can change their readings after a round is closed, on its worksheet too, and after an edition, which lists the changes beside it.
- A scholar's readings count even after their account is disabled or their role changes. One who becomes an editor can't change them.

**Editions**
- The editor is shown who hasn't entered a reading, and decides when to publish. If a reading changes while they have its character's screen open, their next Publish is stopped once.
- An edition that would only repeat the last one is refused. Any difference in the reason, even a space, or in a scholar's name is enough for a new one.
- An edition shows its supporters' evidence, as well as its dissenters'. Its label and counts are about the readings that it holds, even if a scholar enters the assembled reading later.
- Unless the counts agree, an edition says what the unpublished count gave, or which parts were tied, as in "the initial, the final and the tone". That's on its character's screen, in the handbook and in the download. The list of characters shows only what was published, and how many minority readings there are.
- In the download, a cell that a spreadsheet would run or convert gets an apostrophe before it, so `-aŋ` is `'-aŋ`, `'-aŋ` is `''-aŋ` and `3-5` is `'3-5`. An apostrophe can also be a sound, so the Spelling column has each reading as it was typed, as in `⟨k -aŋ 3-5⟩`. Even there, a `-`, `+`, `=` or `@` that follows a comma or a semicolon gets one, so `a,-e` is `a,'-e`.

**Dialogs**
- In a dialog for publishing, the focus doesn't start on Publish. Enter on a tick box or a choice does nothing, and Space ticks or picks it.
- Escape or a click outside asks before it discards what was entered, and Cancel doesn't. In Publish together, that's any tick that the editor has left other than as it was offered, even if its character has since left the list.

**Opening a round**
- A round has a title of 1 to 60 characters that isn't blank, a period, and its characters in the order that they were pasted. Two rounds may share a title.
- In any paste, a line with only empty cells is skipped, but numbered, and doesn't count toward a round's 200. A tab at a line's end makes another cell.
- A pasted word that's already listed joins as it is, and the others are added. If older data lists it twice, the older one joins, unless either would be refused.
- A refusal names, with why, each line that's invalid, repeats an earlier line's word, or has a word with a reading, an edition or another round, even a closed one. A paste of over 200 lines is only told that.

**During and after a round**
- A round shows the progress of the scholars who can vote today. One has finished once they have a reading of each of its characters.
- A sealed character isn't "waiting for" an editor, and a scholar's form suggests no spellings for it.
- Take out asks first, naming the character and the round. The character may then join a later round, as any listed word may. The editor who empties a round lands on the list of rounds.
- If a sealed reading stops Take out, the editor is told why, and can try again once the round is closed or its readings are withdrawn. If the character has already left, Take out changes nothing and says so, even if it's now in another round.
- The agenda has differing counts first, then ties, agreements and characters with no readings, each in the round's order.
- Publish together opens with every agreed character ticked, and one that comes to agree later is offered unticked. It's refused, naming each one, if a character changed or was taken out after it was ticked. A changed character then stays ticked if it's still on offer.

**The worksheet**
- A paste finds rows by word, and saves nothing. If any line has no row, repeats a word or hasn't 5 or 6 cells, each is named and nothing is filled. A line with no evidence cell keeps its row's evidence, and an empty sixth cell clears it.
- The rows show the readings as they were when the worksheet was opened or last saved. Leaving with unsaved rows asks first, and a reload may not bring them back.
- Save sends the rows that the scholar changed, and skips one whose parts and evidence are all empty. A change made elsewhere to any other row stands, and shows after the Save. Save and Paste readings are disabled until it's wholly over.
- A refused Save keeps all that's typed, even if the round was emptied. It marks each bad row with just the first of these: its character was removed or taken out, it was changed elsewhere, or it's invalid. A row that was changed elsewhere then shows what's saved, and the next Save replaces that.
