# Exam Result Share Codes

This is a results office for Vietnam's high school graduation exam. It lets a candidate prove a result to a college or an employer, without showing more than they choose.

- **Officers** enter marks, one candidate at a time or from a spreadsheet. They also regrade marks and correct details, and the candidate sees each change and who made it.
- **Candidates** make a code for each recipient. It shows chosen marks, a total, or only whether a total reaches a threshold. They're warned first if their codes together would give another mark away, and they can withdraw a code at any time. The screen My codes lists the codes by recipient, lets them rename or join recipients, and has a notice of any mark that a recipient can work out today.
- **Recipients** need no account. They enter the code or paste its link, and see the current answer, which is flagged if a regrade or a correction has changed it.
- **Colleges** can also check a whole list of codes against a cut-off. They download the verdicts, and check that file again after the appeals to see which have changed. The sheet is read and judged in the browser, and only its codes are sent.

NOTES.md has the detailed rules.

## Trying it
The program is written in Stet, and needs Node 22.15 or later. Start it from this folder:

    ADMIN_EMAIL=you@example.com ADMIN_PASSWORD=a-long-password stet run --watch

Then open http://127.0.0.1:8081 in your browser.

1. **Enter a candidate.** Sign in as you@example.com, with the password above, and press Add a candidate. Enter the name Lê Văn An, the number 01000001, the date of birth 14 May 2008 and the address an@example.com. Give her 8.40 in Mathematics, 7.85 in Physics and 7.75 in Chemistry, and press Save the record.
2. **Join as her.** Open the same address in a private window, and press Create an account. Enter an@example.com, her name and a password, and press Join. The server prints its mail in your terminal, so copy the code from there, and press Join again.
3. **Make a code.** Press Share a result. Say that it's for Đại học Huế, choose Yes or no, pick the group A00, and enter the threshold 24. The preview says "Reaches 24.00". Press Make the code, and then Copy the code.
4. **Check it as a visitor.** In her window, press Sign out. Paste the code under "Were you given a code?", and press Check. You see her name and "Reaches 24.00", and none of her marks. Leave that page open.
5. **Regrade.** In the first window, press Regrade, change Mathematics to 8.39, give a reason, and press Save the regrade. The visitor's page now says "Doesn't reach 24.00", and that a regrade has changed the answer.
6. **Withdraw the code.** In another tab of the private window, sign in as An, and open My codes. Press Withdraw, and then Withdraw it. The visitor's page now says "This code shows nothing", as it would for a code that never existed.

An admin invites officers under People, and admins can demote or disable each other.

These two commands check the proofs and run the tests, which also need Chromium and Python 3:

    stet prove --thorough
    stet test --thorough --scripts

## What's proved
The proofs are about the server, and about how the page judges a list's rows. They take Stet's libraries on trust, including its store and its sign-in. They don't cover the rest of the page, a call that panics, or what an earlier release saved.

Many of the rules rest on two jobs that aren't proved:
- **Finding an account's record is only tested.** An account *holds* the record that has its email address. It's proved that it never gets another, but not that its own is always found.
- **So is telling which codes are for the same recipient.** That goes by how the names are spelled and renamed.

These are proved about answers (share/question.stet, src/statement.stet, src/access.stet, src/visitors.stet, src/privacy.stet):
- Totals are exact in hundredths, and one that equals the threshold reaches it. A mark that wasn't chosen makes no difference to an answer.
- An active code is answered from its own candidate's current marks, with just the personal details that were chosen.
- It's flagged exactly when a regrade has changed its answer since it was made. It names a detail as corrected exactly when it shows that detail, and a correction has changed it since.
- A regrade that leaves its answer alone changes nothing that it says. Nor does correcting a name, number or date of birth that it doesn't show.
- A withdrawn or expired code gets the same reply as one that never existed, whatever has been regraded.

These are proved about a candidate's codes (src/codes.stet and its parts, src/state_rules.stet, src/privacy.stet):
- Only its candidate makes a code. It's saved with just the choices that were sent, and starts from the current marks and details. Nobody can alter it, or undo its withdrawal.
- Below the limit of 200, a valid code isn't refused once its warning is accepted. Which totals and thresholds are valid is only tested.
- A candidate can list, open and withdraw only the codes that they made, and only while they hold that record. They can withdraw any of those. Opening another's gets the same reply as opening one that doesn't exist. The first release didn't save who made a code, so those count as the holder's until they're withdrawn.
- My codes leaves none of those codes out. That each appears just once, with the right status, is only tested.
- The record that an officer opens doesn't depend on any code.

These are proved about marks that are given away (src/warning_rule.stet, src/notice.stet, src/codes_making.stet, src/codes_listing.stet):
- If a new code would leave one mark as the only one missing from a total, the preview warns, and the code isn't made until that's accepted. The exception is a mark that a code under the same heading in My codes shows today. That the warning names the mark, and quotes the right figure, is only tested.
- That counts the recipient's ended codes too, whatever has been regraded. It also counts an earlier holder's, though they bring only a general warning.
- After a rename, it counts the codes that were made for the name or are listed under it now, and any others that share an old or new name with those. Longer chains of names are only tested.
- A recipient's notice goes by nothing but the current marks and the active codes that are listed under it. It names any mark that's the only one missing from one of their totals, and none that one of them shows.

These are proved about renaming a recipient (src/codes_renaming.stet, src/state_rules.stet, src/privacy.stet):
- Only a code's maker can rename its recipient.
- A rename gives one name to all the codes of that recipient and of any that it joins, and to no others. That it's the name that was typed, and that a valid one isn't refused, are only tested.
- The server joins two recipients only if the page says that a join was agreed to. That the candidate was asked about those two is only tested.
- A rename changes no record, code or withdrawal, nothing that a visitor is sent for a code, and nothing in the record that an officer opens.

These are proved about checking a list (src/visitors.stet, site/src/verdicts.stet, site/src/verdict_rule.stet):
- The server answers each code just as it would alone, all at one moment, and saves nothing.
- Each row is judged from its own code's answer. Splitting the sheet into rows, and reading its cells, the subjects and the cut-off, are only tested.
- Meets, Below and a score are true of any marks that would give that answer, and a score equal to the cut-off meets it. Meets or Below comes with a score unless more than one is possible.
- If a code covers the subjects and has an answer, Can't tell means that marks on both sides of the cut-off would give it.
- Unreadable, Shows nothing and Wrong person come before the other verdicts, in that order.

These are proved about records (src/state_rules.stet):
- Only an officer changes a record, and never the one that their own account holds.
- Earlier marks are never erased, and new ones are saved with the officer who entered them, and the time.
- Each change of details adds one entry, with the old and new details, the officer and the time. Nothing else adds one, and nothing alters or erases one. Listing them is only tested.
- A new email address withdraws all of a record's codes. No other change to a record withdraws any.
- No record is given a date of birth before 1900.

## What's checked on every save, and not proved
- A code isn't saved unless all of its warning was accepted, including the harder deductions. This check uses the warning's own code, so it catches a route that forgets to ask, and not a mistake in the deductions.
- An officer withdraws another's code only by giving its record a new address, or when its holder's account is disabled.
- No two records have the same number or address.
- An account's saved address is the one that it signs in with, and only staff set another's name.

## What's only tested
The tests check the following, and no proof does.
- The page shows what it should, on every screen.
- The names, numbers and addresses in the register's indexes are kept from other users. A claim limits which functions can open a saved record, but an index has a copy that any function could read, so only tests guard that.
- Only an admin gives roles, only officers read the register, and My results has just the candidate's own record.
- No other reply tells an outsider of a rename or a hidden regrade or correction, or tells an officer or a record's next holder of a candidate's codes. Those tests don't compare how long a reply takes.
- The warning makes the harder deductions, such as from overlapping totals or across regrades. They're compared with a model that tries other marks, and with one of recipients who note every answer.
- In those deductions, a mark that's shown or given away only under another heading excuses no warning. That's compared with the first model, for every choice of three renamed codes.
- The notice and the withdrawal's dialog make the same deductions, and name no mark that isn't given away. They're compared with both models.
- A harmless code gets no warning, apart from the cases under Limits.
- The marks that are saved are the ones that the officer typed, and a day ends when it does in Vietnam.
- Disabling an account withdraws its codes.
- A code can't be guessed, and the right typed texts count as the same code, including a link.
- The register's searches, orders and pages agree with a plain list, and none needs memory for the whole register.
- A sheet's headings are read correctly, and ditto marks give nobody another row's verdict.
- A list has the right counts, filters and download, it marks its confirmed, repeated and changed rows, and its download can be checked again.
- Checking a list leaves nothing for a candidate or an officer to see, and no code in an address, a log or the browser's storage.
- An import saves all of its rows or none, and the data stays right through lost replies, people acting at once, crashes and restarts.

## Limits
### Sizes
- An account can make 200 codes for its record. An import or a list has up to 2,000 rows, not counting blank ones.
- The largest register that was tried has 1,200,000 candidates, with four marks each. On the default settings, it's searched, sorted or paged in about a second at most, starts in about 4 seconds, and takes about 1.3 GB of memory. slow/national_register.py checks that size, and takes too long for the gate.
- People loads every account at once, and has only been tried with 100,000.

### The warning and the notice
- Neither covers a mark that's only narrowed to a range, as by "reaches 7.75" and "doesn't reach 7.77", even if only one hundredth fits.
- The notice doesn't count ended codes or earlier answers, as the warning does, so a recipient who wrote those down may know more than it says.
- Spelling decides who is the same recipient, so "Kỹ thuật" and "Kĩ thuật" are two, while "Bảo Việt" and "Báo Việt" are one.
- A name that a recipient only had between two renames is forgotten, so a later code for that name isn't counted with theirs.
- Joining two recipients brings no warning, and brings a notice only of what their active codes give away.
- A code from the first release is shown to nobody once it's withdrawn, and a candidate who moves to a new address can't see her earlier codes. She then gets only a general warning, which harmless codes get too.
- A harmless code may be warned of after a regrade, after a rename that links its recipient's name with another's, or if two or more thresholds or ends of the scale are only just reached or missed.
- The deductions are exact for up to 22 marks, counting each regraded one again.

### Officers, accounts and the server
- The app can't recognize an officer's second account. So an officer can hand a record to one and make codes in the candidate's name, which she sees only as corrections once it's handed back. They can also regrade their own marks, if another of their accounts holds the record.
- Any officer can end all of a candidate's codes by disabling her account and enabling it again, and she isn't told who did it.
- A record's history names an officer only by name, so two officers with the same name can't be told apart.
- A candidate whose invitation has expired can't create an account or get a password link until an officer acts.
- A search matches each word anywhere, so "Lê Văn An" also finds Lê Văn Bình, and in quotation marks it finds nobody.
- Whoever runs the server can see in its log which account made a code or renamed a recipient, and that some list was checked.
- Restoring a backup hasn't been tried.

### Checking codes, and reading sheets
- In Check a code, entering a code of the wrong length leaves the last applicant's answer on the screen, under the error.
- An import's preview leaves out the date of birth, so nothing shows that a sheet which puts the month first has been misread.
- A list's download has been read back as CSV, but hasn't been opened in a spreadsheet.

Two ditto marks (") make one quoted cell of everything between them. So a list or an import is refused if quotation marks join lines into one row, and two of those lines each have enough separators for a whole row. The refusal names the line where that row starts. That rule has its own limits:
- It misses lines that are short of separators, as when empty cells at the end are left off. If at most one of the joined lines is whole, they're read as one row, which may get another line's verdict.
- It also refuses a real cell whose lines have that many separators, and so any cell with a line break in a sheet of one column.
- In a list, it leaves alone a row that has a download's shape, so an unedited download is never refused for it. Ditto marks that are put in a download are still caught, unless they join a line that was added by hand with one that was downloaded. Cells that are copied out of a download are held to the rule like any others.

## Finding your way
The server is in src/, the page is in site/src/, and what both use is in share/.
- Start at share/question.stet, which says what a code means.
- src/state.stet has the saved data, src/state_rules.stet has the rules for changing it, and src/access.stet says who may read what.
- src/codes.stet and its parts list, make, withdraw and rename codes, and src/headings.stet groups them by recipient.
- src/warning_rule.stet says when a candidate has to be warned, and src/warning.stet works that out. src/notice.stet finds what active codes give away.
- For a list, site/src/applicants.stet reads the sheet, site/src/verdicts.stet judges it, and site/src/verdict_rule.stet says what a verdict promises.
- Tests are in the .tests files, and src/cast.tests has the helpers that most of them share.

The page uses Stet's look, data_table, dialog, toasts, menus, combobox, uploads, avatar and icons. It leaves out data_table's grid, since a regrade needs a reason and is saved as a whole, and MultiSelect, since a candidate's few subjects are quicker to tick beside their marks, and a college's each need a box for counting twice.

## Putting it online
Stet's pages are experimental. The data folder has marks and codes unencrypted, so guard it and its backups.

For a hosting service, run `stet release --verify --target x86_64-linux-gnu` and then `stet deploy docker`, which adds a Dockerfile and out/backup. Ship everything in out/, and give it these settings. `stet doc DEPLOY BACKUPS` has the rest.
- HOST=0.0.0.0 serves other machines, and PORT is 8080 by default. HOSTS lists the names that people call it by, separated by commas, such as notes.example.com or a router's nas.lan or nas.fritz.box. The server refuses any other, apart from an address or a local name such as localhost.
- STET_BEHIND_PROXY=https says that a proxy in front of it handles TLS. With no proxy, as on a local network, set it to `none`. Passwords and cookies then travel unencrypted.
- DATA is the folder that it saves in, which has to be on a disk that lasts. After the first start, set DATA_THERE=1, so that it won't start empty if that disk is missing. Back it up with `out/backup --from FOLDER --to NEW_FOLDER`, and never with cp.
- ADMIN_EMAIL and ADMIN_PASSWORD add an admin. Use an address that's yours, since its mail can reset the password. If no admin can sign in, a new address adds another.
- SMTP is the mail relay's HOST:PORT, and SMTP_LOGIN is user:password@HOST if it needs a login. MAIL_FROM is the sender's address, and SITE_URL is where a mail's links lead.
