# The Reading Nobody Proposed

A web app for a study group that reconstructs how old Chinese characters sounded. Each scholar enters a reading as an initial, a final and a tone. The app counts the readings whole, and also assembles one from the most supported parts, which may be a reading that nobody proposed. Where the counts differ, the editor publishes one with a reason, and every other reading goes beside it. Members read the results in a handbook that they can print or download.

NOTES.md has the rules.

## Rounds
For a meeting, an editor opens a round under Rounds, by pasting 1 to 200 lines of character and meaning. Each scholar fills in its worksheet, by typing or by pasting lines of character, meaning, initial, final, tone and optional evidence. The readings are sealed, even from editors and admins, until an editor closes the round. It then becomes the agenda, where the characters whose counts agree can be published together.

An editor can take a character out of a round, on the round's screen. It stays on the group's list with all that it has. While the round is open, that's refused for a character that has a reading, since it would break the seal.

In a paste, tabs separate cells, and lines end in LF or CRLF. Nothing is trimmed, and quotes and apostrophes are ordinary text. So **a pasted cell can't hold a line break**, or a tab. Evidence that needs several lines can be typed in its row.

## Starting it

    ADMIN_EMAIL=you@example.com ADMIN_PASSWORD=a-long-password stet run --watch

That needs Node 22.15 or later. Sign in at http://127.0.0.1:8081, add a character, and invite some scholars under People. Run like this, the server prints each invitation's link in place of mailing it. With no settings it starts too, but nobody can sign in.

The page is in English, and uses the device's own fonts for Chinese and the IPA.

## What's proved
`stet prove` shows the rules below for every input. They share these limits:
- **No proof covers the screens or the download.** It's only tested that they show the right things, from the right readings, and that the page sends what was typed, ticked and seen.
- Stet's store and sign-in are taken on trust, and nothing is proved of a call that panics, which saves nothing.
- A request that's called accepted here still has to pass the four rules that are checked as it runs (see the next section). That those let a fair request through is only tested.

**Counting**
- A whole reading or a part wins exactly when it has more votes than any other, so a tie has no winner.
- A result's label says "no scholar entered this reading" exactly when none did. Otherwise it says "Entered by 2 of 5 scholars", with the true numbers.

**Readings**
- Only its own scholar can enter, alter or remove a reading. It's saved as it was sent, under a listed character. That a fair reading is accepted, and one from an outdated screen refused, is only tested.
- Only an editor or an admin keeps the list of characters. A character's form, meaning and period never change, and it isn't removed while it has a reading or an edition.

**Publishing**
- Only an editor or an admin publishes, and never a reading that won neither count. An edition has at least one scholar's reading, and is unresolved only if a count is tied.
- An edition has a reason unless the counts agree. What counts as a blank reason is only tested.
- An edition holds every reading that was saved at the time, with its evidence and its scholar's name, and no others. It says who published it and when, and it's never changed or removed.
- A character's editions are numbered from 1, with no gap.
- Publishing one character is refused, and changes nothing, if its readings or editions have changed since the editor saw them.
- Otherwise it's accepted, with the editor's choice and reason, if the character is listed and unsealed, and the edition keeps these rules and doesn't repeat the last.

**Reading an edition**
- A character's screen is sent all of its editions, and each edition in the handbook is just as it was saved. That the handbook has every published character, and that the latest edition is the one shown, are only tested.
- The minority note has every scholar who didn't enter the published reading, under the reading that they did enter, and no reading that nobody entered. Its order, and that nobody is in it twice, are only tested.
- An edition says "Both counts agree" only if they do. Otherwise it comes with each unpublished count's result or tie. The words for a tie are only tested.
- Comparing an edition with today's readings finds every new, changed or withdrawn reading, and makes none up. It's only tested that the handbook is sent those changes, that each is described rightly, and that an unchanged reading isn't listed.

**Rounds**
- Only an editor or an admin opens or closes a round, or takes a character out of one. A round begins open and never reopens.
- A character keeps its place until it leaves. While its round is open, it isn't published, and it can't leave if it has a reading.
- A refused opening changes nothing, and no opening alters a character that's already listed. Which lines are refused, and that the round has the pasted words in order, are only tested.
- An editor's Take out is accepted exactly when the character is in the round that they name, and has no sealed reading. It's then in no round. No sources, readings or editions change, and nor does any other character's place or any other round. A refusal changes nothing.
- After a Take out, the round goes just if it's counted as empty. Counting its characters is only tested, and so is that a worksheet or publishing together then refuses the one that left.
- An accepted worksheet saves each row that isn't empty just as it was sent. It changes no other reading, so it withdraws none. Which rows count as empty is only tested.
- When the page takes in an accepted Save, it keeps each row that reads differently from when Save was pressed, and counts what it sent as the saved reading. That the screen takes entries meanwhile, and hands over the right rows, is only tested.
- If publishing together is accepted, each ticked character's counts agree, it gets its first edition, with no reason, and nothing else is published. Its readings have the fingerprint (a SHA-256 hash) of those that the editor saw. That any change to them changes the fingerprint is only tested.
- The rules above on who may save a reading or an edition, and on what it holds, cover a worksheet and publishing together too. For both, it's only tested that a fair request is accepted, that an outdated one is refused, and that a refusal saves none of it.

**What stays hidden**
- A member is given none of an unpublished character's readings, and those make no difference to the details that they get of any character. Its row in their list has no count or result, and the handbook has no entry for it.
- While a round is open, nobody is given another scholar's reading or evidence in it, and what those say makes no difference to the details that they get of any character. The list doesn't say how its characters count, and the agenda has none of them.
- A character's details are all that its screen is sent, except for which scholars are still awaited. Every other query has to pass the same check to open someone else's reading, though it could still count them. It's only tested that the scholars awaited, the other replies and the refusals give nothing away. Nothing covers timing.

## What's checked as it runs
The rules in src/state.stet are also checked on every change. Four of them aren't proved: that only an admin sets someone else's name, that a character with a reading or an edition doesn't join a round, that a round's characters are listed, and that a round exists just while it has characters. The proofs are about this build's changes. Data that another build saved is checked at the start, but only for the last two of those, its editions' numbers, and that each reading's character is listed.

## What's only tested
`stet test --scripts` covers the rest:
- What the screens, paper and the download show, including the label, the minority note, everyone's evidence, a tie, and parts such as `-aŋ` that a spreadsheet would change. Paper is Chromium's print styles, without page breaks, and no test opens a real spreadsheet.
- Which text may be a part, lookalike spellings, accounts, that no two people share a name, and that no word is listed twice.
- That the server agrees with a plain model, over generated readings, withdrawals, worksheets, characters that are taken out and editions.
- How a paste is read, each scholar's progress, the agenda's order, the worksheet at a phone's size, and that a member can't tell that there's a round.
- That search finds a character by its other forms, and a row by the standing that it shows, and gives nothing else away.
- That only the Publish button publishes, and that entries outlast a slow or refused Save.
- Dialogs that are dismissed by accident, screens that are out of date, lost replies, people acting at once, crashes, and 400 characters and a round of 200 with 15 scholars on the built server.

## Finding your way
- share/ has the counting (count.stet), what may be published (edition.stet) and which texts look the same (look.stet). The server and the page both use it.
- src/ is the server. state.stet has the saved data and its rules, access.stet says who may do what, and privacy.stet proves what's hidden from members or sealed. Rounds are in rounds.stet, round_views.stet, worksheet.stet and agenda.stet. The tests of the page are here too.
- site/ is the page, which starts in site/src/app.stet.

The page uses Stet's look, data tables, pagination, tabs, dialogs, menus, toasts, combobox and icons. It leaves out the data table's grid, since that pastes by position, takes off apostrophes and drops an invalid entry, where a worksheet has to find rows by word and keep what's typed; diff_view, since a part is one exact value and not a text to compare by lines; tooltips, since a label has to show on a phone and on paper; and shortcuts, since no screen has more than a few actions. The vote bars are written by hand, as Stet has no part for charts.

## Putting it online
Stet's pages are experimental, and `stet doc KNOWN.pages` lists their known bugs.

For a hosting service, run `stet release --verify --target x86_64-linux-gnu` and then `stet deploy docker`, which adds a Dockerfile and out/backup. Ship everything in out/, and give it these settings. `stet doc DEPLOY BACKUPS` has the rest.
- HOST=0.0.0.0 serves other machines, and PORT is 8080 by default. HOSTS lists the names that people call it by, separated by commas, such as notes.example.com or a router's nas.lan or nas.fritz.box. The server refuses any other, apart from an address or a local name such as localhost.
- STET_BEHIND_PROXY=https says that a proxy in front of it handles TLS. With no proxy, as on a local network, set it to `none`. Passwords and cookies then travel unencrypted.
- DATA is the folder that it saves in, which has to be on a disk that lasts. After the first start, set DATA_THERE=1, so that it won't start empty if that disk is missing. Back it up with `out/backup --from FOLDER --to NEW_FOLDER`, and never with cp. Once there's a round in it, a release from before rounds won't start on it.
- ADMIN_EMAIL and ADMIN_PASSWORD add an admin. Use an address that's yours, since its mail can reset the password. If no admin can sign in, a new address adds another. Any admin can demote or disable the others.
- SMTP is the mail relay's HOST:PORT, and SMTP_LOGIN is user:password@HOST if it needs a login. MAIL_FROM is the sender's address, and SITE_URL is where a mail's links lead.
