# Notes

## Open questions
None.

## Rules that always hold
| Who | Sees | Does |
|-|-|-|
| A visitor | The sign-in page | Nothing. The group is by invitation |
| A member | Every character, every edition, and the readings of published characters | Reads, prints and downloads |
| A scholar | Those, the rounds, and all other readings and counts that aren't sealed | Enters, changes and withdraws their own readings |
| An editor | What a scholar sees | Adds characters, keeps their sources, opens and closes rounds, takes characters out of them, and publishes. Never votes |
| An admin | Those, and people's email addresses | What an editor does. Invites people, gives roles and disables accounts |

**Counting**
- A scholar has one reading of a character, in three parts: initial, final and tone.
- Parts are compared as exact text. `kh`, `Kh` and `kʰ` are three initials.
- The whole count's winner has more scholars behind it than any other reading.
- The assembled reading has the initial, the final and the tone that each have more scholars than any other.
- There's no quorum, and a winner needn't have a majority.
- A tie stays unresolved, and nobody can give it a winner. If any part is tied, no reading is assembled.
- An assembled reading that no scholar entered says so wherever it's shown, printed or downloaded.

**Readings**
- Nobody but the scholar can enter, alter or remove their reading.
- A reading is never moved to another word: a character's form, meaning and period don't change, and it can't be removed while it has a reading or an edition.
- A member sees none of a character's readings or counts until it's published. From then on they see all of its readings, even later ones.
- Search tells nobody anything that their list doesn't show them.

**Publishing**
- Only an editor or an admin publishes, and never a reading that won neither count.
- If one count is tied, the editor may publish the other's winner, even an assembled reading that's one of the tied whole readings, and the edition still shows the tie. They may also publish any tie as unresolved, with no reading.
- Unless the two counts agree, an edition gives a reason.
- An edition holds every reading as it stood, with its scholar's name and evidence. Each one that isn't the published reading is in the minority note.
- A character's editions are numbered from 1, with no gap. Each has at least one scholar's reading, and says who published it and when.
- Nobody publishes on readings that changed after they last saw them.
- An edition is never changed or removed. A correction is a new edition.

**Rounds**
- Only an editor or an admin opens or closes a round, or takes a character out of one. A closed round never reopens. Members don't see rounds.
- A character is in at most one round, which it joins with no reading and no edition. It leaves only by being removed or taken out, and an emptied round goes.
- Taking a character out changes none of its sources, readings or editions, and no other character's place in a round.
- Until a round is closed, nothing that anyone is sent, even a refusal, depends on what another scholar's reading or evidence in it says. Scholars, editors and admins may see who has entered one.
- No character of an open round is published.
- A character that has a reading can't be taken out of an open round, since that would unseal it. The editor is told why, and can take it out once the round is closed, or once its scholars have withdrawn their readings.
- Opening a round, saving a worksheet and publishing together each happen whole or not at all.
- A round saves no reading or edition that the same person couldn't have saved one character at a time.
- A worksheet never withdraws a reading.
- A worksheet's Save never drops what the scholar entered after pressing it.
- Characters are published together only when the editor presses Publish, and then just the ticked ones.
- Publishing together gives only first editions, with no reason, of ticked characters whose counts agree.

## Other rules that a user would notice
- A part is 1 to 24 characters, saved as typed. One that has a space or an invisible character is refused, since it would split a vote unseen. A part that's absent is written `∅`.
- A character can be listed again with another meaning or period, but not with the same ones. A compatibility form or a variation selector doesn't make it another character, and meanings are compared as names are.
- Search finds a character by every form that adding treats as the same, whichever was listed. Its row shows the form that was saved.
- On Characters and Rounds, search finds a row by the standing that it shows to that person, in upper or lower case, and by no other word for it. The Published column isn't searched. A column that the person has hidden still is.
- A scholar's readings still count after their account is disabled or their role changes. One who becomes an editor can't change them.
- The editor is shown who hasn't entered a reading, and decides when to publish.
- An admin decides who is a scholar and can also publish, and nobody watches them. A group that minds should keep its admin and its editor apart.
- Scholars can go on changing their readings after an edition. The changes are listed beside it.
- Unless the counts agree, an edition says what the unpublished count gave, or which parts were tied, on its character's screen, in the handbook and in the download. The list of characters shows only what was published, and how many minority readings there are.
- In the download, a cell that a spreadsheet would run or convert gets an apostrophe before it, so `-aŋ` is `'-aŋ`, `'-aŋ` is `''-aŋ` and `3-5` is `'3-5`. An apostrophe can also be a sound, so the Spelling column has each reading as it was typed, as in `⟨k -aŋ 3-5⟩`. Even there, a `-`, `+`, `=` or `@` that follows a comma or a semicolon gets one, so `a,-e` is `a,'-e`.
- An edition that would only repeat the last one is refused. Any difference in the reason, even a space, or in a scholar's name is enough for a new one.
- An edition shows its supporters' evidence, as well as its dissenters'.
- If a reading changes while the editor has its character's screen open, their next Publish is stopped once.
- In either dialog for publishing, only its Publish button publishes, and the focus doesn't start there. Enter on a tick box or a choice does nothing, and Space ticks or picks it.
- Escape or a click outside a dialog asks before it discards what was entered. In Publish together, that's any tick that the editor has left other than as it was offered, even if its character has since left the list. Cancel doesn't ask.
- A symbol key adds to the end of its part, wherever the caret is.
- On a character's own screen, the form takes no entries while it's being saved. Its symbol keys are disabled, and a notice quotes whatever is typed or pasted meanwhile.
- An edition's label and counts are about the readings that it holds, even if a scholar enters the assembled reading later.
- Spellings that look alike, such as `g` and `ɡ`, or `k'` and `k’`, get a warning, and are still counted apart. share/look.stet lists the doubles that the app knows.
- Nobody can take a name that someone else has, even in another case, with other spaces between its words, with invisible characters or with those doubles. A name is refused if it has an invisible character other than a plain space, a joiner or a variation selector. An admin whom the settings add is called Admin, or else Admin 2 and so on.
- An edition keeps the names that people had when it was published. Anyone may take a name that another has given up.
- A name whose double the app doesn't know passes, as `Βo` with a Greek capital does beside `Bo`. Names that were saved before a check was added stay.
- A tie on all three parts reads "the initial, the final and the tone".

**Rounds**
- A round has a title of 1 to 60 characters that isn't blank, a period, and 1 to 200 characters in the order that they were pasted. Two rounds may share a title.
- In a paste, tabs separate cells, and lines end in LF or CRLF. A line with only empty cells is skipped, but numbered, and doesn't count toward the 200. Nothing is trimmed, so a tab at a line's end makes another cell.
- A pasted word that's already listed joins as it is, and the others are added. A refusal names, with why, each line that's invalid, repeats an earlier line's word, or has a word with a reading, an edition or another round. A paste of over 200 lines is only told that.
- A character that nobody read in a closed round still has "another round". The editor takes it out of that one, and then pastes it into the later one.
- Take out asks first, naming the character and the round. The character stays listed as an ordinary one, and may join a later round as any listed word may. The editor who empties a round lands on the list of rounds.
- If a character has already left the round that a screen shows, Take out changes nothing and says so, even if the character is now in another round.
- If older data lists a word twice, its line is refused if either has a reading, an edition or a round. Otherwise the older one joins.
- A member sees a sealed character as they see any other that's under study.
- A round shows the progress of the scholars who can vote today. One has finished once they have a reading of each of its characters.
- A sealed character isn't "waiting for" an editor, and a scholar's form suggests no spellings for it.
- A worksheet's paste finds rows by word, compared as when adding a character, and saves nothing. If any line has no row, repeats a word or hasn't 5 or 6 cells, each is named and nothing is filled.
- A pasted line with no evidence cell keeps its row's evidence. An empty sixth cell clears it.
- A worksheet shows the readings as they were when it was opened or last saved. Save marks each changed row that's invalid, was changed elsewhere since, or whose character has been removed or taken out, and all that's typed stays, even if the round was emptied. A row that was changed elsewhere then shows what's saved, and the next Save replaces that.
- What's typed, pasted into a cell or added by a symbol key after Save is pressed stays as an unsaved row, even if that row is being saved or has left the round. The next Save doesn't call the last one a change made elsewhere. Save and Paste readings are disabled until a Save is wholly over.
- A change elsewhere doesn't stop a Save if the scholar didn't touch that row. The other change stands, and the worksheet shows it after the Save.
- A row is empty, and is skipped, only if its evidence is empty too. Leaving with unsaved rows asks first, and a reload may not bring them back. The worksheet still works after its round is closed.
- The agenda has differing counts first, then ties, agreements and characters with no readings, each in the round's order.
- Publishing together is refused, naming each one, if a ticked character changed or was taken out after it was ticked. All are ticked as the dialog opens, and one that comes to agree later is offered unticked. After a refusal, a changed character stays ticked if it's still on offer. As for one character, a scholar's new name counts as a change.
