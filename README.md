# The Reading Nobody Proposed

A web app for a study group that reconstructs how old Chinese characters sounded. Each scholar enters a reading as an initial, a final and a tone. The app counts the readings whole, and also assembles one from the most supported parts, which may be a reading that nobody proposed. Where the counts differ, the editor publishes one with a reason, and every other reading goes beside it. Members read the results in a handbook that they can print or download.

NOTES.md has the rules, and the questions that the brief left open.

## Starting it

    ADMIN_EMAIL=you@example.com ADMIN_PASSWORD=a-long-password stet run --watch

That needs Node 22.15 or later. Sign in at http://127.0.0.1:8081, add a character, and invite some scholars under People. Run like this, the server prints each invitation's link in place of mailing it. With no settings it starts too, but nobody can sign in.

The page is in English, and uses the device's own fonts for Chinese and the IPA.

## What's proved
`stet prove` shows these for every input and every mutation. It takes Stet's store and sign-in on trust, and says nothing of a call that panics, which saves nothing. No proof covers what a screen draws or the download writes.

**Counting**
- A whole reading or a part wins exactly when it has more votes than any other, so a tie has no winner.
- A result's label says "no scholar entered this reading" exactly when none did. Otherwise it says "Entered by 2 of 5 scholars", with the true numbers. That each screen labels a result from the right readings is only tested.

**Readings**
- Only its own scholar can enter, alter or remove a reading, and it's saved as it was sent, under a listed character. That a fair reading is accepted, and one from an outdated screen refused, is only tested.
- Only an editor or an admin keeps the list of characters. A character's form, meaning and period never change, and it isn't removed while it has a reading or an edition.
- An unpublished character's readings make no difference to the readings that a member is given for any character, or to the reply of `characters.one`, which a character's screen is drawn from. A member's row for it in the list has no count or result, and the handbook has no entry for it. Other queries can open saved readings only through the same function. They could still count them, and it's only tested that the rest of the list and the handbook, the scholars still awaited and the mutations' refusals give nothing away. Nothing covers timing.

**Publishing**
- Only an editor or an admin publishes, and never a reading that won neither count. An unresolved edition takes a tie, and none is published with no readings.
- An edition has a reason unless the counts agree. What counts as a blank reason is only tested.
- The `publish` mutation is refused, and changes nothing, unless the readings and the number of editions that it's sent are the saved ones. That the page sends what the editor saw is only tested.
- It accepts every edition of a listed character that keeps these rules and doesn't repeat the last, and saves the editor's choice and reason.
- An edition holds every reading that was saved at the time, with its evidence and its own scholar's name, and no others. It says who published it and when, and it's never changed or removed.
- An edition is saved under its own number, which is between 1 and the character's count of editions, so there's no gap. That the latest is the one shown is only tested.
- A character's screen is sent all of its editions, just as they were saved. Each edition in the handbook is as it was saved too. That the handbook has every published character is only tested.
- The minority note has every scholar who didn't enter the published reading, under the reading that they did enter, and no reading that nobody entered. Its order, and that nobody is in it twice, are only tested.
- An edition says "Both counts agree" only if they do. Otherwise it comes with each unpublished count's result or tie. The words for a tie are only tested.
- Each of today's readings is in an edition or among the changes since it, and so is each withdrawal. No change has a made-up reading. Whether a change is called entered, changed or revised, and that an unchanged reading isn't listed, are only tested.

## What's checked as it runs
The rules in src/state.stet are also checked on every change. One of them isn't proved: that only an admin sets someone else's name. The proofs are about this build's changes. Data that another build saved is checked at the start, but only for its editions' numbers, and that each reading's character is listed.

## What's only tested
`stet test --scripts` covers the rest:
- What the screens, paper and the download show, including the label, the minority note, everyone's evidence, a tie, and parts such as `-aŋ` that a spreadsheet would change. Paper is Chromium's print styles, without page breaks, and no test opens a real spreadsheet.
- Which text may be a part, lookalike spellings, accounts, that no two people share a name, and that no word is listed twice.
- That the server agrees with a plain model, over generated readings, withdrawals and editions.
- Dialogs that are dismissed by accident, screens that are out of date, lost replies, people acting at once, crashes, and 400 characters with 15 scholars on the built server.

## Finding your way
- share/ has the counting (count.stet) and what may be published (edition.stet). The server and the page both use it.
- src/ is the server. state.stet has the saved data and its rules, access.stet says who may do what, and privacy.stet proves what's hidden from members. The tests of the page are here too.
- site/ is the page, which starts in site/src/app.stet.

The page uses Stet's look, data tables, pagination, tabs, dialogs, menus, toasts, combobox and icons. It leaves out diff_view, since a part is one exact value and not a text to compare by lines; tooltips, since a label has to show on a phone and on paper; and shortcuts, since no screen has more than a few actions. The vote bars are written by hand, as Stet has no part for charts.

## Putting it online
Stet's pages are experimental, and `stet doc KNOWN.pages` lists their known bugs.

For a hosting service, run `stet release --verify --target x86_64-linux-gnu` and then `stet deploy docker`, which adds a Dockerfile and out/backup. Ship everything in out/, and give it these settings. `stet doc DEPLOY BACKUPS` has the rest.
- HOST=0.0.0.0 serves other machines, and PORT is 8080 by default. HOSTS lists the names that people call it by, separated by commas, such as notes.example.com or a router's nas.lan or nas.fritz.box. The server refuses any other, apart from an address or a local name such as localhost.
- STET_BEHIND_PROXY=https says that a proxy in front of it handles TLS. With no proxy, as on a local network, set it to `none`. Passwords and cookies then travel unencrypted.
- DATA is the folder that it saves in, which has to be on a disk that lasts. After the first start, set DATA_THERE=1, so that it won't start empty if that disk is missing. Back it up with `out/backup --from FOLDER --to NEW_FOLDER`, and never with cp.
- ADMIN_EMAIL and ADMIN_PASSWORD add an admin. Use an address that's yours, since its mail can reset the password. If no admin can sign in, a new address adds another. Any admin can demote or disable the others.
- SMTP is the mail relay's HOST:PORT, and SMTP_LOGIN is user:password@HOST if it needs a login. MAIL_FROM is the sender's address, and SITE_URL is where a mail's links lead.
