# Notes

## Open questions
The brief leaves these open. Each has the answer that the app gives today.

1. **May anything be published while a count is tied?** A tied count has no winner, and nobody can give it one. If the other count has a winner, the editor may publish that with a reason, and the edition still shows the tie. That holds even if the assembled reading is one of the tied whole readings. The editor may also publish the character as unresolved, with no reading.
2. **Does the editor vote?** No. An editor who could enter a reading could break a tie, or take the label off an assembled reading. A scholar who becomes an editor keeps their earlier readings, but can't change them.
3. **Is there a quorum?** No. "Most supported" means more votes than any other, and needn't be a majority. The editor is shown who hasn't entered a reading, and decides when to publish.
4. **Do members see work in progress?** Not until a character's first edition. From then on they see all of its readings, even later ones, so publishing early hides nobody.
5. **Who watches the admin?** Nobody. An admin decides who is a scholar, and can also publish. So they can break a tie with a second account of their own, or demote a scholar before they vote. A group that minds should keep its admin and its editor apart. The app could instead refuse to let an admin publish.
6. **May someone take a name that another has given up?** Yes. An older edition then seems to credit its reading to the name's new owner. The app could instead keep a name for good once it's in an edition.
7. **Who stops a name that only looks like someone else's?** The app knows some common doubles, but not all: `Βo` with a Greek capital passes beside `Bo`. Names that were saved before a check was added also stay. The sure way is to let only an admin set names.
8. **Must the download spell every reading exactly?** It doesn't where a spreadsheet might run part of a cell, so `a,-e` is `a,'-e` even in the Spelling column. The other choices are to take that risk, or to add a second download that isn't for spreadsheets.
9. **Should the list of characters show the minority readings?** It only says how many there are. They're beside the published reading on the character's screen, in the handbook and in the download.

## Rules that always hold
| Who | Sees | Does |
|-|-|-|
| A visitor | The sign-in page | Nothing. The group is by invitation |
| A member | Every character, every edition, and the readings of published characters | Reads, prints and downloads |
| A scholar | Those, and all other readings and counts | Enters, changes and withdraws their own readings |
| An editor | What a scholar sees | Adds characters, keeps their sources, and publishes |
| An admin | Those, and people's email addresses | What an editor does. Invites people, gives roles and disables accounts |

**Counting**
- A scholar has one reading of a character, in three parts: initial, final and tone.
- Parts are compared as exact text. `kh`, `Kh` and `kʰ` are three initials.
- The whole count's winner has more scholars behind it than any other reading.
- The assembled reading has the initial, the final and the tone that each have more scholars than any other.
- A tie stays unresolved. If any part is tied, no reading is assembled.
- An assembled reading that no scholar entered says so wherever it's shown, printed or downloaded.

**Readings**
- Nobody but the scholar can enter, alter or remove their reading.
- A reading is never moved to another word: a character's form, meaning and period don't change, and it can't be removed while it has a reading or an edition.
- A member sees none of a character's readings or counts until it's published.

**Publishing**
- Only an editor or an admin publishes, and never a reading that won neither count.
- Unless the two counts agree, an edition gives a reason.
- An edition holds every reading as it stood, with its scholar's name and evidence. Each one that isn't the published reading is in the minority note.
- A character's editions are numbered from 1, with no gap. Each has at least one scholar's reading, and says who published it and when.
- Nobody publishes on readings that changed after they last saw them.
- An edition is never changed or removed. A correction is a new edition.

## Other rules that a user would notice
- A part is 1 to 24 characters, saved as typed. One that has a space or an invisible character is refused, since it would split a vote unseen. A part that's absent is written `∅`.
- A character can be listed again with another meaning or period, but not with the same ones. A compatibility form or a variation selector doesn't make it another character, and meanings are compared as names are.
- A scholar's readings still count after their account is disabled or their role changes.
- Scholars can go on changing their readings after an edition. The changes are listed beside it.
- Unless the counts agree, an edition says what the unpublished count gave, or which parts were tied, on its character's screen, in the handbook and in the download. The list of characters shows only what was published.
- In the download, a cell that a spreadsheet would run or convert gets an apostrophe before it, so `-aŋ` is `'-aŋ`, `'-aŋ` is `''-aŋ` and `3-5` is `'3-5`. An apostrophe can also be a sound, so the Spelling column has each reading as it was typed, as in `⟨k -aŋ 3-5⟩`. Even there, a `-`, `+`, `=` or `@` that follows a comma or a semicolon gets one.
- An edition that would only repeat the last one is refused. Any difference in the reason, even a space, or in a scholar's name is enough for a new one.
- An edition shows its supporters' evidence, as well as its dissenters'.
- If a reading changes while the editor has its character's screen open, their next Publish is stopped once.
- Escape or a click outside a dialog asks before it discards what was entered. Cancel doesn't ask.
- A symbol key adds to the end of its part, wherever the caret is.
- An edition's label and counts are about the readings that it holds, even if a scholar enters the assembled reading later.
- Spellings that look alike, such as `g` and `ɡ`, or `k'` and `k’`, get a warning, and are still counted apart. src/look.stet lists the doubles that the app knows.
- Nobody can take a name that someone else has, even in another case, with other spaces between its words, with invisible characters or with those doubles. A name is refused if it has an invisible character other than a plain space, a joiner or a variation selector. An admin whom the settings add is called Admin, or else Admin 2 and so on.
- An edition keeps the names that people had when it was published.
