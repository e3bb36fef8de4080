# Exam Result Share Codes

A results office for Vietnam's high school graduation exam.

- **Officers** enter marks, one candidate at a time or from a spreadsheet, and regrade them. They also correct a candidate's details. The candidate sees each regrade and correction, and who made it.
- **Candidates** make a code for a college or an employer. It shows chosen marks, a total, or only whether a total reaches a threshold. They see a preview first, are warned if their codes together would give a mark away, and can withdraw a code at any time. My codes has a notice of any mark that a recipient's active codes give away today. They can rename a recipient there, or join two, which no visitor sees.
- **Recipients** enter the code, or paste its link, with no account, and see the current answer, flagged if a regrade changed it. They're also told if a detail that it shows has been corrected.
- **Colleges** can also check a list of up to 2,000 codes against a cut-off, with no account. They download the verdicts, and check that file again after the appeals to see which have changed. The sheet is read and judged in the browser, and only its codes are sent.

NOTES.md has the rules, and REVIEWS.md has what reviews have found.

The notice doesn't count ended codes or earlier answers, so a recipient who wrote those down may know more than it says. The warning before sharing does count them. Neither covers a mark that's only narrowed to a range, or counts a name that a recipient only had between two renames. Joining two recipients brings no warning, though it may bring a notice.

Two ditto marks (") make one quoted cell of everything between them. So a list is refused if quotation marks join lines into one row, and two of those lines each have enough separators for a whole row. The refusal names the line where that row starts. The rule has limits:
- It misses lines that are short of separators, as when empty cells at the end are left off. If at most one of the joined lines is whole, they're read as one row, which may get another line's verdict.
- It also refuses a real cell whose lines have that many separators, and so any cell with a line break in a sheet of one column.
- It leaves alone a row that has a download's shape, so an unedited download is never refused for it. Ditto marks that are put in a download are still caught, unless they join a line that was added by hand with one that was downloaded. Cells that are copied out of a download are held to the rule like any others.

The app can't recognize an officer's second account. So an officer can hand a record to one and make codes in the candidate's name, which leaves corrections for the candidate to see. They can also regrade their own marks, if another of their accounts holds the record.

## Starting it
It's written in Stet, and needs Node 22.15 or later. The tests also use Chromium and Python 3.

    ADMIN_EMAIL=you@example.com ADMIN_PASSWORD=a-long-password stet run --watch

Open http://127.0.0.1:8081, sign in as that admin, and add a candidate. Then create an account with the candidate's email address. `stet run` prints the mail that it would send. Admins invite officers under People, and can demote or disable each other.

    stet prove --thorough
    stet test --thorough --scripts

The largest register that was tried has 1,200,000 candidates, with four marks each. On the default settings, it's searched, sorted or paged in about a second at most, starts in about 4 seconds, and takes about 1.3 GB of memory. slow/national_register.py checks that size, and takes too long for the gate. People still loads every account at once, and has only been tried with 100,000.

## What's proved
The proofs are about the server, and about how the page judges a list's rows. They take Stet's libraries on trust, including its store and its sign-in. They don't cover the rest of the page, a call that panics, or what an earlier release saved.

Many of the rules rest on two jobs that are only tested:
- **Finding an account's record.** An account *holds* the record that has its email address. It's proved that it never gets another, but not that its own is always found.
- **Telling which codes are for the same recipient,** from how the names are spelled and renamed.

Answers (share/question.stet, src/statement.stet, src/access.stet, src/visitors.stet, src/privacy.stet):
- Totals are exact in hundredths, and one that equals the threshold reaches it. A mark that wasn't chosen makes no difference to an answer.
- An active code is answered from its own candidate's current marks, with just the personal details that were chosen.
- It's flagged exactly when a regrade has changed its answer since it was made. It names a detail as corrected exactly when it shows that detail, and a correction has changed it since.
- A regrade that leaves its answer alone changes nothing that it says. Nor does correcting a name, number or date of birth that it doesn't show.
- A withdrawn or expired code gets the same reply as one that never existed, whatever has been regraded.

A candidate's codes (src/codes.stet, src/state.stet, src/privacy.stet):
- Only its candidate makes a code. It's saved with just the choices that were sent, and starts from the current marks and details. Nobody can alter it, or undo its withdrawal.
- Below the limit of 200, a valid code isn't refused once its warning is accepted. Which totals and thresholds are valid is only tested.
- A candidate can list, open and withdraw only the codes that they made, and only while they hold that record. They can withdraw any of those. Opening another's gets the same reply as opening one that doesn't exist. The first release didn't save who made a code, so those count as the holder's until they're withdrawn.
- My codes leaves none of those codes out. That each appears just once, with the right status, is only tested.
- The record that an officer opens doesn't depend on any code.

Marks that are given away (src/warning_rule.stet, src/notice.stet, src/codes.stet):
- If a new code would leave one mark as the only one missing from a total, the preview warns, and the code isn't made until that's accepted. The exception is a mark that a code under the same heading in My codes shows today. That the warning names the mark, and quotes the right figure, is only tested.
- That counts the recipient's ended codes too, whatever has been regraded. It also counts an earlier holder's, though they bring only a general warning.
- After a rename, it counts the codes that were made for the name or are listed under it now, and any others that share an old or new name with those. Longer chains of names are only tested.
- A recipient's notice goes by nothing but the current marks and the active codes that are listed under it. It names any mark that's the only one missing from one of their totals, and none that one of them shows.

Renaming a recipient (src/codes.stet, src/state.stet, src/privacy.stet):
- Only a code's maker can rename its recipient.
- A rename gives one name to all the codes of that recipient and of any that it joins, and to no others. That it's the name that was typed, and that a valid one isn't refused, are only tested.
- The server joins two recipients only if the page says that a join was agreed to. That the candidate was asked about those two is only tested.
- A rename changes no record, code or withdrawal, nothing that a visitor is sent for a code, and nothing in the record that an officer opens.

Checking a list (src/visitors.stet, site/src/verdicts.stet, site/src/verdict_rule.stet):
- The server answers each code just as it would alone, all at one moment, and saves nothing.
- Each row is judged from its own code's answer. Splitting the sheet into rows, and reading its cells, the subjects and the cut-off, are only tested.
- Meets, Below and a score are true of any marks that would give that answer, and a score equal to the cut-off meets it. Meets or Below comes with a score unless more than one is possible.
- If a code covers the subjects and has an answer, Can't tell means that marks on both sides of the cut-off would give it.
- Unreadable, Shows nothing and Wrong person come before the other verdicts, in that order.

Records (src/state.stet):
- Only an officer changes a record, and never the one that their own account holds.
- Earlier marks are never erased, and new ones are saved with the officer who entered them, and the time.
- Each change of details adds one entry, with the old and new details, the officer and the time. Nothing else adds one, and nothing alters or erases one. Listing them is only tested.
- A new email address withdraws all of a record's codes. No other change to a record withdraws any.
- No record is given a date of birth before 1900.

## What's checked on every save, and not proved
- A code isn't saved unless all of its warning was accepted, including the harder deductions. This check uses the warning's own code, so it catches a route that forgets to ask, and not a mistake in the deductions.
- An officer withdraws another's code only by giving its record a new address, or when its holder's account is disabled.
- No two records have the same number or address.
- An account's saved address is the one that it signs in with, and only staff set another's name.

## What's only tested
- Everything that the page shows.
- The warning's harder deductions, such as from overlapping totals or across regrades. They're compared with a model that tries other marks, and with one of recipients who note every answer. They don't cover a mark that's merely narrowed to a range, even one so narrow that only one hundredth fits. They're exact for up to 22 marks, counting each regraded one again.
- That in those deductions, a mark that's shown or given away only under another heading excuses no warning. That's compared with the first model, for every choice of three renamed codes.
- The same deductions in the notice, that it names no mark which isn't given away, and what the withdrawal's dialog names. They're compared with both models.
- That a harmless code gets no warning. One may get a needless warning if a rename has linked its recipient's name with another's, since the warning allows for any choice of that one's codes. It also errs toward warning there if two or more thresholds or ends of the scale are only just reached or missed.
- That no other reply tells an outsider of a rename or a hidden regrade or correction, or tells an officer or a record's next holder of a candidate's codes. Those tests don't compare how long a reply takes. Whoever runs the server can see in its log which account made a code or renamed a recipient.
- That the marks which are saved are the ones that the officer typed, and when a day ends in Vietnam.
- That disabling an account withdraws its codes.
- That only an admin gives roles, only officers read the register, and My results has just the candidate's own record.
- That a code can't be guessed, and which typed texts count as the same code, including a link.
- The register's searches, orders and pages, which are compared with a plain list, and that none needs memory for the whole register.
- How a sheet's headings are read, and that ditto marks give nobody another row's verdict.
- A list's counts, filters and download, its marks for confirmed, repeated and changed rows, and checking a download again. The download is read back as CSV, and hasn't been opened in a spreadsheet.
- That checking a list leaves nothing for a candidate or an officer to see, and no code in an address, a log or the browser's storage. Whoever runs the server can tell that some list was checked.
- Imports, lost replies, people acting at once, crashes and restarts.

## Finding your way
Start at share/question.stet, which says what a code means. src/state.stet has the saved data and its rules, and src/access.stet says who may read what. src/warning_rule.stet says when a candidate has to be warned, and src/warning.stet works that out. src/notice.stet finds what active codes give away. The screens are in site/src/. For a list, start at site/src/verdicts.stet, and site/src/verdict_rule.stet says what a verdict promises.

The page uses Stet's look, data_table, dialog, toasts, menus, combobox, uploads, avatar and icons. It leaves out data_table's grid, since a regrade needs a reason and is saved as a whole, and MultiSelect, since a candidate's few subjects are quicker to tick beside their marks, and a college's each need a box for counting twice.

## Putting it online
Stet's pages are experimental. The data folder has marks and codes unencrypted, so guard it and its backups.

For a hosting service, run `stet release --verify --target x86_64-linux-gnu` and then `stet deploy docker`, which adds a Dockerfile and out/backup. Ship everything in out/, and give it these settings. `stet doc DEPLOY BACKUPS` has the rest.
- HOST=0.0.0.0 serves other machines, and PORT is 8080 by default. HOSTS lists the names that people call it by, separated by commas, such as notes.example.com or a router's nas.lan or nas.fritz.box. The server refuses any other, apart from an address or a local name such as localhost.
- STET_BEHIND_PROXY=https says that a proxy in front of it handles TLS. With no proxy, as on a local network, set it to `none`. Passwords and cookies then travel unencrypted.
- DATA is the folder that it saves in, which has to be on a disk that lasts. After the first start, set DATA_THERE=1, so that it won't start empty if that disk is missing. Back it up with `out/backup --from FOLDER --to NEW_FOLDER`, and never with cp.
- ADMIN_EMAIL and ADMIN_PASSWORD add an admin. Use an address that's yours, since its mail can reset the password. If no admin can sign in, a new address adds another.
- SMTP is the mail relay's HOST:PORT, and SMTP_LOGIN is user:password@HOST if it needs a login. MAIL_FROM is the sender's address, and SITE_URL is where a mail's links lead.
