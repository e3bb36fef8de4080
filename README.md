# Exam Result Share Codes

A results office for Vietnam's high school graduation exam.

- **Officers** enter marks, one candidate at a time or from a spreadsheet, and regrade them. They also correct a candidate's details. The candidate sees each regrade and correction, and who made it.
- **Candidates** make a code for a college or an employer. It shows chosen marks, a total, or only whether a total reaches a threshold. They see a preview first, are warned if their codes together would give a mark away, and can withdraw a code at any time. My codes has a notice of any mark that a recipient's active codes give away today. They can rename a recipient there, or join two, which no visitor sees.
- **Recipients** enter the code with no account, and see the current answer, flagged if a regrade changed it. They're also told if a detail that it shows has been corrected.
- **Colleges** can also check a list of up to 2,000 codes against a cut-off, with no account. They download the verdicts, and check that file again after the appeals to see which have changed. The sheet is read and judged in the browser, and only its codes are sent.

NOTES.md has the rules.

The notice doesn't count ended codes or earlier answers, so a recipient who wrote those down may know more than it says. The warning before sharing does count them. Neither covers a mark that's only narrowed to a range.

The app can't recognize an officer's second account. So an officer can hand a record to one and make codes in the candidate's name, which leaves corrections for the candidate to see. They can also regrade their own marks, if another of their accounts holds the record.

## Starting it
It's written in Stet, and needs Node 22.15 or later. The tests also use Chromium and Python 3.

    ADMIN_EMAIL=you@example.com ADMIN_PASSWORD=a-long-password stet run --watch

Open http://127.0.0.1:8081, sign in as that admin, and add a candidate. Then create an account with the candidate's email address. `stet run` prints the mail that it would send. Admins invite officers under People, and can demote or disable each other.

    stet prove --thorough
    stet test --thorough --scripts

## What's proved
The proofs take Stet's libraries on trust, including its store and its sign-in. They cover the server's replies, this release's changes and how a list's rows are judged. They don't cover the rest of the page, a call that panics, or what an earlier release saved.

- Totals are exact in hundredths, and one that equals the threshold reaches it. A mark that wasn't chosen makes no difference to an answer (share/question.stet).
- Making a code saves just the terms that were sent, and starts from the marks and details that are current. Below the limit of 200, valid terms aren't refused once their warning is accepted (src/codes.stet). Which totals and thresholds are valid is only tested.
- An active code is answered from its own candidate's current marks, with just the personal details that were chosen. It's flagged exactly when its answer has changed since it was made. It names a detail as corrected exactly when it shows that detail, and a correction has changed it since. After its last day, it gets the same reply as one that never existed (src/visitors.stet, src/access.stet, src/statement.stet).
- A code's maker can withdraw it while they hold the record. It then gets the same reply as one that never existed, whatever has been regraded. A regrade that leaves a code's answer alone changes nothing that the code says, and nor does correcting a name, number or date of birth that it doesn't show (src/codes.stet, src/privacy.stet).
- If a new code would leave a mark as the only one missing from a total, the preview warns of that subject, and the code isn't made unless it's accepted. That counts every code that the record has for that recipient, even one that has ended or that another account made, and whatever has been regraded. After a rename, it counts the codes that were made for that name or have it now, and any that share an old or new name with one of those. It leaves out a mark that a code which is listed under that name shows today (src/warning_rule.stet). Which spellings are the same recipient, longer chains of renames, and the figure that the warning quotes, are only tested.
- A recipient's notice is worked out from nothing but the current marks and the account's own active codes that are listed under it. It names any mark that's the only one missing from one of their totals, and none that one of them shows (src/notice.stet, src/codes.stet). That each code is listed under the right recipient, with the right status, is only tested.
- My codes has every one of the account's codes, and grouping them by recipient repeats none (src/codes.stet, src/access.stet). That finding them repeats none is only tested.
- A rename gives one new name to all the codes of that recipient and of any that has that name, and to no others. It joins two recipients only if the call says that a join was agreed to (src/codes.stet). That the name is the one that was typed, that the join is the one that was agreed to, that a valid rename isn't refused, and the headings that follow are only tested.
- Only a code's maker can rename its recipient, and a rename changes no record, code or withdrawal. A new name makes no difference to what a visitor is sent for a code, or to the record that an officer opens (src/state.stet, src/privacy.stet).
- An account can list, open or withdraw only codes that it made, on the record that it holds. Opening another's gets the same reply as opening one that doesn't exist. A code from the first release has no saved maker, and counts as its holder's until it's withdrawn. The record that an officer opens doesn't depend on any code (src/codes.stet, src/privacy.stet).
- The server answers each of a list's codes just as it would that code alone, all at one moment, in a query that can't change the saved data (src/visitors.stet).
- Each row is judged from its own answer. Meets, Below and a score are true of any marks that would give that answer, and a score equal to the cut-off meets it. If a code covers the subjects and has an answer, Can't tell is only given when marks on both sides of the cut-off would give it. A row that meets or is below has no score only if two are possible. Unreadable, Shows nothing and Wrong person come first, in that order (site/src/verdicts.stet, site/src/verdict_rule.stet). Reading the sheet's cells, the subjects and the cut-off is only tested.
- No mutation lets anyone but an officer change a record, lets anyone change the record that their own account holds, erases earlier marks, adds marks under another officer's name or another time, or changes a record's address without withdrawing its codes. None makes a code for anyone but its candidate, alters a code, lets a candidate withdraw another's, or undoes a withdrawal (src/state.stet).
- Each change of a record's details adds one entry, with just the old and new details, the officer and the time. Nothing else adds one, and nothing alters or erases one (src/state.stet). Listing them is only tested.
- Entering a record, regrading it, or correcting anything but its address withdraws no code (src/state.stet).
- No record is given a date of birth before 1900 (src/state.stet).

## What's checked on every save, and not proved
- A code isn't saved unless all of its warning was accepted, including the harder deductions. This check uses the warning's own code, so it catches a route that forgets to ask, and not a mistake in the deductions.
- An officer withdraws another's code only by giving its record a new address, or when its holder's account is disabled.
- No two records have the same number or address.
- An account's saved address is the one that it signs in with, and only staff set another's name.

## What's only tested
- Everything that the page shows.
- The warning's harder deductions, such as from overlapping totals or across regrades. They're compared with a model that tries other marks, and with one of recipients who note every answer. They don't cover a mark that's merely narrowed to a range, even one so narrow that only one hundredth fits. They're exact for up to 22 marks, counting each regraded one again.
- The same deductions in the notice, that it names no mark which isn't given away, and what the withdrawal's dialog names. They're compared with both models.
- That a harmless code gets no warning. One may get a needless warning if a rename has linked its recipient's name with another's.
- That no other reply tells an outsider of a rename or a hidden regrade or correction, or tells an officer or a record's next holder of a candidate's codes. Those tests don't compare how long a reply takes.
- That the marks which are saved are the ones that the officer typed, and when a day ends in Vietnam.
- That disabling an account withdraws its codes.
- That only an admin gives roles.
- That a code can't be guessed, and which typed texts count as the same code.
- A list's counts, filters and download, its marks for confirmed, repeated and changed rows, and checking a download again. The download is read back as CSV, and hasn't been opened in a spreadsheet.
- That checking a list leaves nothing for a candidate or an officer to see, and no code in an address, a log or the browser's storage. Whoever runs the server can tell that some list was checked.
- Imports, lost replies, people acting at once, crashes and restarts.

## Finding your way
Start at share/question.stet, which says what a code means. src/state.stet has the saved data and its rules, and src/access.stet says who may read what. src/warning_rule.stet says when a candidate has to be warned, and src/warning.stet works that out. src/notice.stet finds what active codes give away. The screens are in site/src/. For a list, start at site/src/verdicts.stet, and site/src/verdict_rule.stet says what a verdict promises.

The page uses Stet's look, data_table, dialog, toasts, menus, combobox, uploads, avatar and icons. It leaves out data_table's grid, since a regrade needs a reason and is saved as a whole, and MultiSelect, since a candidate's few subjects are quicker to tick beside their marks, and a college's each need a box for counting twice.

## Putting it online
Stet's pages are experimental. The data folder has marks and codes unencrypted, so guard it and its backups.

For a hosting service, run `stet release --verify --target x86_64-linux-gnu` and then `stet deploy docker`, which adds a Dockerfile and out/backup. Ship everything in out/, and give it these settings. `stet doc DEPLOY BACKUPS` has the rest.
- HOST=0.0.0.0 serves other machines, and PORT is 8080 by default. HOSTS lists the names that people call it by, separated by commas, such as notes.example.com or a router's nas.lan or nas.fritz.box. The server refuses any other, apart from an address or a local name such as localhost.
- STET_BEHIND_PROXY=https says that a proxy in front of it handles TLS. With no proxy, as on a local network, set it to `none`. Passwords and cookies then travel unencrypted.
- DATA is the folder that it saves in, which has to be on a disk that lasts. After the first start, set DATA_THERE=1, so that it won't start empty if that disk is missing. Back it up with `out/backup --from FOLDER --to NEW_FOLDER`, and never with cp.
- ADMIN_EMAIL and ADMIN_PASSWORD add an admin. Use an address that's yours, since its mail can reset the password. If no admin can sign in, a new address adds another.
- SMTP is the mail relay's HOST:PORT, and SMTP_LOGIN is user:password@HOST if it needs a login. MAIL_FROM is the sender's address, and SITE_URL is where a mail's links lead.
