# The Reading Nobody Proposed

A web app for a study group that reconstructs how old Chinese characters sounded. Each scholar enters a reading as an initial, a final and a tone. The app counts the readings whole, and also assembles one from the most supported parts, which may be a reading that nobody proposed. Where the counts differ, the editor publishes one with a reason, and every other reading goes beside it. Members read the results in a handbook that they can print or download.

NOTES.md has the rules, and the questions that are still open.

## Rounds
For a meeting, an editor opens a round under Rounds, by pasting 1 to 200 lines of character and meaning. Each scholar fills in its worksheet, by typing or by pasting lines of character, meaning, initial, final, tone and optional evidence. The readings are sealed, even from editors and admins, until an editor closes the round. It then becomes the agenda, where the characters whose counts agree can be published together.

An editor can take a character out of a round, on the round's screen. It stays on the group's list with all that it has. While the round is open, that's refused for a character that has a reading, since it would break the seal.

In a paste, tabs separate cells, and lines end in LF or CRLF. Nothing is trimmed, and quotes and apostrophes are ordinary text. So **a pasted cell can't hold a line break**, or a tab. Evidence that needs several lines can be typed in its row.

## Starting it

    ADMIN_EMAIL=you@example.com ADMIN_PASSWORD=a-long-password stet run --watch

That needs Node 22.15 or later. Sign in at http://127.0.0.1:8081, add a character, and invite some scholars under People. Run like this, the server prints each invitation's link in place of mailing it. With no settings it starts too, but nobody can sign in.

The page is in English, and uses the device's own fonts for Chinese and the IPA.

## What's proved
`stet prove` shows these for every input and every mutation. It takes Stet's store and sign-in on trust, and says nothing of a call that panics, which saves nothing. No proof covers what a screen draws or the download writes.

**Counting**
- A whole reading or a part wins exactly when it has more votes than any other, so a tie has no winner.
- A result's label says "no scholar entered this reading" exactly when none did. Otherwise it says "Entered by 2 of 5 scholars", with the true numbers. That each screen labels a result from the right readings is only tested.

**Readings**
- Only its own scholar can enter, alter or remove a reading, and it's saved as it was sent, under a listed character. That a fair reading is accepted, and one from an outdated screen refused, is only tested.
- Only an editor or an admin keeps the list of characters. A character's form, meaning and period never change, and it isn't removed while it has a reading or an edition.
- An unpublished character's readings make no difference to the readings that a member is given for any character, or to the reply of `characters.one`, which a character's screen is drawn from. A member's row for it in the list has no count or result, and the handbook has no entry for it. Other queries can open other people's readings only through the same function. They could still count them, and it's only tested that the rest of the list and the handbook, the scholars still awaited and the mutations' refusals give nothing away. Nothing covers timing.

**Publishing**
- Only an editor or an admin publishes, and never a reading that won neither count. An unresolved edition takes a tie, and none is published with no readings.
- An edition has a reason unless the counts agree. What counts as a blank reason is only tested.
- The `publish` mutation is refused, and changes nothing, unless the readings and the number of editions that it's sent are the saved ones. That the page sends what the editor saw is only tested.
- It accepts every edition of a listed, unsealed character that keeps these rules and doesn't repeat the last, and saves the editor's choice and reason.
- An edition holds every reading that was saved at the time, with its evidence and its own scholar's name, and no others. It says who published it and when, and it's never changed or removed.
- An edition is saved under its own number, which is between 1 and the character's count of editions, so there's no gap. That the latest is the one shown is only tested.
- A character's screen is sent all of its editions, just as they were saved. Each edition in the handbook is as it was saved too. That the handbook has every published character is only tested.
- The minority note has every scholar who didn't enter the published reading, under the reading that they did enter, and no reading that nobody entered. Its order, and that nobody is in it twice, are only tested.
- An edition says "Both counts agree" only if they do. Otherwise it comes with each unpublished count's result or tie. The words for a tie are only tested.
- Each of today's readings is in an edition or among the changes since it, and so is each withdrawal. No change has a made-up reading. Whether a change is called entered, changed or revised, and that an unchanged reading isn't listed, are only tested.

**Rounds**
- Only an editor or an admin opens or closes a round, or takes a character out of one. A round begins open and never reopens. A character keeps its place until it leaves, and none that has a reading leaves an open round.
- An editor's request to take a character out is accepted exactly when it's in the round that they name, and has no sealed reading. It's then in no round, and the round goes just if that emptied it. No sources, readings or editions change, and nor does any other character's place or any other round. A refusal changes nothing. That the screens then leave it out, and that a worksheet or publishing together refuses it, is only tested.
- A refused opening changes nothing, and no opening alters a character that's already listed. Which lines are refused, and that the round has the pasted words in order, are only tested.
- While a round is open, what another scholar's reading or evidence in it says makes no difference to the readings that anyone is given, or to the reply of `characters.one`. The list says nothing of how its characters count, the agenda has none of them, and none is published. The only other way to open a saved reading gives just the user's own. That every other reply and refusal is the same whatever a sealed reading says is only tested, and nothing covers timing.
- A worksheet that's accepted saves each row that isn't empty just as it was sent. It changes no other reading, so it withdraws none. That a fair one is accepted, and an outdated row refused, is only tested.
- If publishing together is accepted, each ticked character gets its first edition, with no reason, its counts agree, and its readings have the fingerprint that was sent. Nothing else is published. It's only tested that a fair request is accepted, that any change to the readings changes their SHA-256 fingerprint, and that the page sends the one that the editor saw.
- The rules under Readings and Publishing hold for these two as well, since they call the mutations for one character. That a refusal undoes their earlier rows rests on the store's transactions, and is only tested.

## What's checked as it runs
The rules in src/state.stet are also checked on every change. Four of them aren't proved: that only an admin sets someone else's name, that a character with a reading or an edition doesn't join a round, that a round's characters are listed, and that a round exists just while it has characters. The proofs are about this build's changes. Data that another build saved is checked at the start, but only for the last two of those, its editions' numbers, and that each reading's character is listed.

## What's only tested
`stet test --scripts` covers the rest:
- What the screens, paper and the download show, including the label, the minority note, everyone's evidence, a tie, and parts such as `-aŋ` that a spreadsheet would change. Paper is Chromium's print styles, without page breaks, and no test opens a real spreadsheet.
- Which text may be a part, lookalike spellings, accounts, that no two people share a name, and that no word is listed twice.
- That the server agrees with a plain model, over generated readings, withdrawals, worksheets, characters that are taken out and editions.
- How a paste is read, each scholar's progress, the agenda's order, the worksheet at a phone's size, and that a member can't tell that there's a round.
- Dialogs that are dismissed by accident, screens that are out of date, lost replies, people acting at once, crashes, and 400 characters and a round of 200 with 15 scholars on the built server.

## Finding your way
- share/ has the counting (count.stet) and what may be published (edition.stet). The server and the page both use it.
- src/ is the server. state.stet has the saved data and its rules, access.stet says who may do what, and privacy.stet proves what's hidden from members or sealed. Rounds are in rounds.stet, round_views.stet, worksheet.stet and agenda.stet. The tests of the page are here too.
- site/ is the page, which starts in site/src/app.stet.

The page uses Stet's look, data tables, pagination, tabs, dialogs, menus, toasts, combobox and icons. It leaves out the data table's grid, since that pastes by position, takes off apostrophes and drops an invalid entry, where a worksheet has to find rows by word and keep what's typed; diff_view, since a part is one exact value and not a text to compare by lines; tooltips, since a label has to show on a phone and on paper; and shortcuts, since no screen has more than a few actions. The vote bars are written by hand, as Stet has no part for charts.

## Putting it online
Stet's pages are experimental, and `stet doc KNOWN.pages` lists their known bugs.

For a hosting service, run `stet release --verify --target x86_64-linux-gnu` and then `stet deploy docker`, which adds a Dockerfile and out/backup. Ship everything in out/, and give it these settings. `stet doc DEPLOY BACKUPS` has the rest.
- HOST=0.0.0.0 serves other machines, and PORT is 8080 by default. HOSTS lists the names that people call it by, separated by commas, such as notes.example.com or a router's nas.lan or nas.fritz.box. The server refuses any other, apart from an address or a local name such as localhost.
- STET_BEHIND_PROXY=https says that a proxy in front of it handles TLS. With no proxy, as on a local network, set it to `none`. Passwords and cookies then travel unencrypted.
- DATA is the folder that it saves in, which has to be on a disk that lasts. After the first start, set DATA_THERE=1, so that it won't start empty if that disk is missing. Back it up with `out/backup --from FOLDER --to NEW_FOLDER`, and never with cp. Once there's a round in it, a release from before rounds won't start on it.
- ADMIN_EMAIL and ADMIN_PASSWORD add an admin. Use an address that's yours, since its mail can reset the password. If no admin can sign in, a new address adds another. Any admin can demote or disable the others.
- SMTP is the mail relay's HOST:PORT, and SMTP_LOGIN is user:password@HOST if it needs a login. MAIL_FROM is the sender's address, and SITE_URL is where a mail's links lead.
