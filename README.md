# The Reading Nobody Proposed

This is a web app for a study group that reconstructs how old Chinese characters sounded. Each scholar enters a reading as an initial, a final and a tone. The app counts the readings whole, and also assembles one from the most supported parts, which may be a reading that nobody proposed. Where the counts differ, the editor publishes one with a reason, and every other reading goes beside it. Members read the results in a handbook that they can print or download.

The page is in English, and uses the device's own fonts for Chinese and the IPA. NOTES.md has the rules in full.

## Try it
You need Stet, and Node 22.15 or later. This takes you from an empty server to a published reading that nobody proposed.

1. Start the server from this folder. It saves in data/, and prints each mail in place of sending it.

       ADMIN_EMAIL=you@example.com ADMIN_PASSWORD=a-long-password stet run

2. Open http://127.0.0.1:8080, and sign in with that address and password. You're an admin, so you can do all that an editor does. The list says "There are no characters yet. An editor adds them."
3. Press **Add a character**. Enter 岡 as its written form and `ridge` as its meaning, and press **Add**. Its screen says "No readings yet".
4. Under **People**, invite these five, each with the role Scholar. The server prints a link for each of them.

   | Name | Email | Initial | Final | Tone |
   |-|-|-|-|-|
   | ann | ann@example.com | k | ang | 平 |
   | bo | bo@example.com | k | ang | 平 |
   | cy | cy@example.com | g | ang | 上 |
   | di | di@example.com | g | eng | 平 |
   | eve | eve@example.com | g | ong | 去 |

5. Be each scholar in turn. Open their link, set a password of at least 8 characters, press **Sign in with it**, and sign in. Then open 岡, enter their three parts, and press **Save my reading**.
6. Sign out from the menu under your name, sign in as yourself, and open 岡. It says "The two counts differ". Counted whole, `k ang 平` wins, and is "Entered by 2 of 5 scholars". But `g`, `ang` and `平` each have three votes, so the parts give `g ang 平`.
7. Press **Publish an edition**, and choose "The assembled reading". Give the reason `Each part has a majority.`, and press **Publish**.

The character's screen and the **Handbook** now show this, with today's date:

    Edition 1 · Assembled from the most supported parts
    g ang 平   Assembled: no scholar entered this reading
    Each part has a majority.
    Published by Admin on Jan 8, 2027
    Counted whole: k ang 平   Entered by 2 of 5 scholars

    Minority note
    k ang 平   ann, bo
    g ang 上   cy
    g eng 平   di
    g ong 去   eve

## Rounds
A round takes the group through many characters for one meeting. An editor opens it under **Rounds**, by pasting 1 to 200 lines of character and meaning. Each scholar fills in its worksheet, by typing or by pasting lines of character, meaning, initial, final, tone and optional evidence. The readings are sealed, even from editors and admins, until an editor closes the round. It then becomes the agenda, where the characters whose counts agree can be published together.

An editor can take a character out of a round, on the round's screen, unless it has a sealed reading. It stays on the group's list with all that it has.

In a paste, tabs separate cells, and lines end in LF or CRLF. Nothing is trimmed, and quotes and apostrophes are ordinary text. So **a pasted cell can't hold a line break**, or a tab. Evidence that needs several lines can be typed in its row.

## Known limits
- A reading that's typed on a character's own screen is saved unsealed if the character was taken out of its round meanwhile. That screen doesn't ask before an unsaved reading is left.
- Nothing shows that a reading changed between a round's closing and the first edition.
- A pasted line that matches its worksheet row counts as untouched, so it doesn't undo a change that was made elsewhere.
- Closing a round doesn't count a scholar who hasn't accepted their invitation.
- An admin decides who is a scholar and can also publish, and nobody watches them. A group that minds should keep its admin and its editor apart.

## What's proved
In short, the proofs are about the counting, about what the server may save, and about which readings it may send to whom. **No proof covers the screens or the download.**

`stet prove` shows each rule below for every input. It takes Stet's store and sign-in on trust, and says nothing of a call that panics, which saves nothing. "An editor" includes an admin.

**Counting**
- A whole reading or a part wins exactly when it has more votes than any other, so a tie has no winner.
- A result's label says "no scholar entered this reading" exactly when none did. Otherwise it gives the true numbers.

**Readings, characters and names**
- Only its own scholar can enter, alter or remove a reading. One that's accepted is saved as it was sent, under a listed character.
- Only an editor keeps the list of characters. A character's form, meaning and period never change, and it isn't removed while it has a reading or an edition.
- Only an admin sets someone else's name.

**Publishing**
- Only an editor publishes, and never a reading that won neither count. An edition is unresolved only if a count is tied, and has a reason unless the counts agree.
- An edition holds exactly the readings that were saved at the time, with their evidence and their scholars' names, and it has at least one.
- An edition says who published it and when, and is never changed or removed. A character's editions are numbered from 1, with no gap.
- Publishing one character is refused, and changes nothing, if its readings or editions have changed since the editor saw them. Otherwise it's accepted as the editor sent it, if the character is listed and unsealed, and the edition keeps these rules and doesn't repeat the last.

**Reading an edition**
- A character's screen is sent all of its editions, and any edition in the handbook is just as it was saved.
- The minority note has every scholar who didn't enter the published reading, under the reading that they did enter, and no reading that nobody entered.
- An edition says "Both counts agree" only if they do. Otherwise it comes with each unpublished count's result or tie.
- Comparing an edition with today's readings finds every new, changed or withdrawn reading, and makes none up.

**Rounds**
- Only an editor opens or closes a round. It begins open and never reopens. Opening one alters no listed character, and a refused opening changes nothing.
- A character keeps its place until it leaves. While its round is open, it isn't published, and it can't leave if it has a reading.
- Take out is accepted exactly when an editor names the character's round, and it has no sealed reading. The character then leaves, and the round goes if it's counted as empty. Nothing else changes, and a refusal changes nothing.
- An accepted worksheet saves each row that isn't empty just as it was sent, and changes no other reading. The function that takes in the answer keeps each row that reads differently from when Save was pressed, and counts what was sent as saved.
- If publishing together is accepted, it gives a first edition, with no reason, to just the ticked characters. Their counts agree, and their readings have the fingerprint (a SHA-256 hash) of those that the editor saw.
- The rules above on who may save a reading or an edition, and on what it holds, cover a worksheet and publishing together too.

**What stays hidden**
- A member is given none of an unpublished character's readings. Its row in their list has no count or result, and the handbook has no entry for it.
- While a round is open, nobody is given another scholar's reading or evidence in it. The list doesn't say how its characters count, and the agenda has none of them.
- What a hidden reading says makes no difference to the details that such a person gets of any character. Those are all that its screen is sent apart from the scholars who are still awaited. Every other query has to pass the same check to open someone else's reading, though it could still count them.

## What's only checked as it runs
Three rules in src/state.stet aren't proved, but the server refuses any change that breaks them. A character with a reading or an edition doesn't join a round, a round's characters are listed, and a round exists just while it has characters. A request that's called accepted above still has to pass these.

The proofs are about this build's changes. Data that another build saved is checked at the start, but only for the last two of those rules, for its editions' numbers, and that each reading's character is listed.

## What's only tested
`stet test --scripts` covers the rest.
- **The screens, paper and the download** are tested to show the right things, from the right readings, and the page to send what was typed, ticked and seen. That includes the example above, the labels, ties, search, progress, the agenda's order, a phone's size, dismissed dialogs, that only the Publish button publishes, and that entries outlast a slow or refused Save.
- **The details of an edition** are tested: the minority note's order, that nobody is in it twice, and the words for a tie. So is that the handbook has every published character, that the latest edition is the one shown, and that the changes since are sent and described rightly, with no unchanged reading among them.
- **Accepting and refusing** are tested for a reading, a worksheet and publishing together. A fair request is accepted, one that's outdated or names a character that has left is refused, and a refusal saves nothing. The three checks above let a fair request through.
- **What the proved rules rest on** is tested: which reasons are blank, which rows are empty, that the worksheet's screen hands over the right rows, how a round's characters are counted, and that any change to the readings changes their fingerprint.
- **Text and accounts** are tested: what may be a part, lookalike spellings, signing in, that no two people share a name, and that no word is listed twice. So are how a paste is read, which lines are refused, and that a round has the pasted words in order.
- **Other leaks** are tested. The scholars awaited, the other replies, the refusals and search give nothing away, and a member can't tell that there's a round.
- **The whole server** is compared with a plain model over generated steps. It's also tried with lost replies, people acting at once and crashes, and, once built, with 400 characters, 15 scholars and a round of 200.

Nothing covers what a reply's timing gives away. Paper is tested only as Chromium's print styles, without page breaks, and no test opens a real spreadsheet.

## Finding your way
- share/ is used by both the server and the page. It has the counting (count.stet), what may be published (edition.stet), and which texts and words look the same (look.stet).
- src/ is the server. state.stet has the saved data and its rules, access.stet says who may do what, and privacy.stet proves what's hidden from members or sealed. Rounds are in rounds.stet, round_views.stet, worksheet.stet and agenda.stet. The tests that open the page are here too.
- site/ is the page, which starts in site/src/app.stet.

While you work on the page, add `--watch` to `stet run`, and open http://127.0.0.1:8081. The links that it prints still say 8080, so change that to 8081.

The page uses Stet's look, data tables, pagination, tabs, dialogs, menus, toasts, combobox and icons. It leaves out the data table's grid, since that pastes by position, takes off apostrophes and drops an invalid entry, where a worksheet has to find rows by word and keep what's typed; diff_view, since a part is one exact value and not a text to compare by lines; tooltips, since a label has to show on a phone and on paper; and shortcuts, since no screen has more than a few actions. The vote bars are written by hand, as Stet has no part for charts.

## Putting it online
Stet's pages are experimental, and `stet doc KNOWN.pages` lists their known bugs.

For a hosting service, run `stet release --verify --target x86_64-linux-gnu` and then `stet deploy docker`, which adds a Dockerfile and out/backup. Ship everything in out/, and give it these settings. `stet doc DEPLOY BACKUPS` has the rest.
- HOST=0.0.0.0 serves other machines, and PORT is 8080 by default. HOSTS lists the names that people call it by, separated by commas, such as notes.example.com or a router's nas.lan or nas.fritz.box. The server refuses any other, apart from an address or a local name such as localhost.
- STET_BEHIND_PROXY=https says that a proxy in front of it handles TLS. With no proxy, as on a local network, set it to `none`. Passwords and cookies then travel unencrypted.
- DATA is the folder that it saves in, which has to be on a disk that lasts. After the first start, set DATA_THERE=1, so that it won't start empty if that disk is missing. Back it up with `out/backup --from FOLDER --to NEW_FOLDER`, and never with cp. Once there's a round in it, a release from before rounds won't start on it.
- STET_MEMORY is the most memory that it should use, as in `STET_MEMORY=2G`. Set it on a shared host, or the server counts on all of the machine's or the container's. Without it, 300 stalled downloads held 3.7 GB.
- ADMIN_EMAIL and ADMIN_PASSWORD add an admin. Use an address that's yours, since its mail can reset the password. If no admin can sign in, a new address adds another. Any admin can demote or disable the others.
- SMTP is the mail relay's HOST:PORT, and SMTP_LOGIN is user:password@HOST if it needs a login. MAIL_FROM is the sender's address, and SITE_URL is where a mail's links lead.
