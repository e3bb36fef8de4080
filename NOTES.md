# Notes

## Open questions
None.

## Rules that must always hold

Who may see and do what:
- A **visitor** can enter a code, or a list of them, and see the answers, and sees nothing else about any candidate.
- A **candidate** sees their own marks, regrades, corrections and codes, and nobody else's. A code is shown only to the account that made it, and only while that holds the record.
- An **officer** sees every candidate's details and marks. Officers can't see a candidate's codes, or tell that there are any.
- An **admin** is an officer who also gives out roles.

Records:
1. Only an officer enters, regrades or corrects a record, and never their own.
2. A mark is from 0 to 10, in hundredths of a point.
3. Records and codes are never deleted, and a regrade never erases anything: the earlier marks stay, with who changed them, when and why.
4. No detail of a record changes without a lasting entry that says who changed it, when and from what. An entry is the same whether or not the record has codes.
5. No two candidates have the same candidate number or email address.

Codes:

6. Only its candidate makes a code. It shows only what they chose, and nobody can change that afterwards.
7. A total is exact in hundredths, and a total equal to the threshold reaches it.
8. A code gives the current answer, flagged if a regrade has changed that answer since the code was made. The flag stays if a second regrade puts the answer back. A regrade that leaves the answer alone can't be noticed.
9. A code gives the current name, number and date of birth, if it shows them. If one of those has been corrected since it was made, even back to what it was, the recipient is told which, and not the old value, the time or the officer. Correcting one that it doesn't show can't be noticed.
10. A withdrawn code never works again, and reveals nothing, not even whether there was a regrade or a correction. It looks like a code that never existed, alone or in a list, and so does an expired one.
11. Changing a record's email address withdraws all its codes, and so does disabling its holder's account. An officer can withdraw a code in no other way.
12. A link tells exactly what its code does, and no more.

Marks that are given away:

13. If a total and the marks given to the same recipient would reveal one remaining mark, the code isn't made until the candidate has been warned and has accepted that. A withdrawn or expired code counts, since the recipient may have written its answer down.
14. A renamed code links the name that it was made for with the one that it's listed under now. The warning counts the codes of all linked names, and allows for a recipient who holds any choice of those under other headings in My codes. So a mark that's shown or given away only under another heading never excuses a warning.
15. Under each heading, My codes has a notice of every mark that the active codes' current answers give away, by the warning's deductions, though none of those codes shows it. Only the candidate sees it, and it never depends on another account's codes.

Renaming a recipient:

16. A rename changes nothing that any visitor sees, and neither ends a code nor brings one back.
17. Only the account that made the codes can rename their recipient, and nobody else can tell that it did.
18. Each of an account's codes is listed exactly once.

Checking a list:

19. Meets and Below are never wrong about the current marks, and a score equal to the cut-off meets it. Can't tell is never given when a code that covers the subjects settles it.
20. Each row is judged from its own code alone, and never gets a verdict from another row's, within the limits that README.md gives for ditto marks. A list's own download can always be checked again.
21. A list tells nothing that entering its codes one by one wouldn't, whatever sheets, subjects and cut-offs are tried.
22. Checking a list changes nothing, and no candidate or officer can tell that it happened. Its codes stay out of addresses and logs.

## Other rules that a user would notice

Records:
- An officer puts an email address on a record, and whoever has confirmed that address holds it. So officers are trusted to enter the right one.
- Marks may be typed with a decimal comma. A third decimal is refused, and never rounded.
- A date of birth is in the past, and not before 1900. A record that already has an earlier one still opens and can be regraded, but any correction of it has to put that date right too.
- A regrade needs a reason, which the candidate sees. It may also add a subject or remove one. A code that covers a removed mark gives no answer, is flagged, and counts for nothing in the notice.
- One officer may correct a name, number, date of birth or address. My results and the officer's view list each correction, newest first, with the old and new values, the officer and the time. Details that are saved together are one entry, and saving them unchanged adds none. Whoever holds the record sees them all, including an earlier holder's address. Corrections from before the app kept them aren't listed or flagged.
- Names are sorted by the given name, which comes last.

Codes:
- A total needs at least two subjects. A threshold may be for one, and is from 0.01 to 10 points a subject.
- The name, date of birth and candidate number are each the candidate's choice. A recipient is told if a code has none of them.
- Besides its answer, a code shows its subjects, its threshold, the day it was made and its last day. Whom it's for comes last, as it was typed when the code was made, and is marked as the candidate's own words.
- My codes marks each active code's corrected details. That flag is separate from the regrade's, and either or both may show.
- Wherever a code is entered, text that has `/check#`, in any case, counts as all that follows the first of those. The link is never opened, and the site that it names doesn't matter.
- A code may have a last day, and works until that ends in Vietnam (UTC+7).
- While a preview is catching up with its form, it's dimmed, and the code can't be made or the rows imported.

The warning and the notice:
- Recipients have no accounts, so "the same recipient" goes by the name that the candidate types, ignoring case, accents, spaces and punctuation. "HUST" and "Bách khoa Hà Nội" count as two, until a rename joins them, so the form offers the names that My codes has now.
- The warning never forbids sharing. It also covers marks that follow from any mix of totals, thresholds that are exactly reached or missed by a hundredth, and the ends of the scale. It leaves out a subject whose mark an active code shows that recipient today.
- The warning counts the answers that codes gave before a regrade, so it may name a mark that has since been changed or removed. It also treats every earlier answer as if it were up to date.
- An earlier holder's codes count too, but naming a mark would reveal them. So once a new address has taken a record from an account, each total, and each choice of marks that leaves a subject out, gets a general warning to accept, whether or not there are such codes. That includes a candidate who has only moved to a new address.
- The withdrawal's dialog names any mark that withdrawing would add to the notice, and never stands in the way.

Renaming a recipient:
- A new name has the limits of a new code's, and loses the spaces at its ends as that does. All of the recipient's codes, active or ended, are listed under it. A later code for the old name is listed apart, as it was typed.
- That heading stays as it was typed until the next rename, however a later code spells it. Each of its codes' own pages and withdrawal dialogs use it too. A recipient that was never renamed is headed as its newest code was typed.
- If it's the same name as another recipient's in the list, the two are joined under the typed name, newest code first. That can't be undone, so the page asks first and names both, and the server refuses a join that wasn't agreed to.

Reading a sheet, for an import or a list:
- In a heading, any run of spaces and line breaks counts as one space.
- A sheet is refused if a quotation mark leaves it unclear where a row ends.
- An import only adds candidates, and never changes a record. It reads 04/05/2008 as the 4th of May, and takes "Vật lý" and "Địa lý" as it does "Vật lí" and "Địa lí".
- A list needs the heading Code (or Mã), and may have Number (or SBD, or Số báo danh) and Bonus (or Điểm ưu tiên), in any case and with or without accents. Any other column is the college's own, so the results say which ones were read, and that no bonus was added if there's no Bonus column.

Checking a list:
- A bonus is written like a mark, so it's from 0 to 10, and a blank one is 0. A Number is blank, or has eight digits, or seven if it has lost its leading zero.
- Each chosen subject counts once or twice, and a score is their sum plus the bonus. The cut-off is from 0.01 to the most that the subjects can add up to without a bonus.
- The whole list is refused for too many rows, no Code heading, one of the three columns twice, no subject or a bad cut-off.
- Each row gets the first verdict that applies:
  1. **Unreadable**, with the reason: the wrong count of cells, a bad bonus or a bad Number.
  2. **Shows nothing**: the code is blank, mistyped, withdrawn or expired.
  3. **Wrong person**: the code shows a candidate number other than the row's.
  4. **Can't tell**: the code leaves out one of the subjects, or gives no answer.
  5. **Meets**: all marks that would give the code's answer make a score of at least the cut-off.
  6. **Below**: none of them does.
  7. Otherwise, **Can't tell**.
- A row that meets or is below shows its score if only one is possible. A row with a Number says "confirmed" if its code shows that number, and "not confirmed" if its working code shows none. Rows with the same code are all marked as repeated, unless it's blank.
- Rows stay in the sheet's order, and can be filtered by verdict. Each has all that Check a code shows for the cell under Code, even if it's Unreadable or the wrong person.
- All rows are answered as of one moment, which is given in Vietnam's time. Results stay until the next check or until the page is left. After any edit of the sheet, subjects or cut-off they can't be downloaded, even if the edit is undone.
- The download is a comma-separated file of every row, whatever the filter. It has the sheet's own cells as they were given, even a link, then Verdict, and then columns whose headings begin with "Check:". A cell that could run as a formula gets a ' in front.
- When that file is checked again, the new results replace those columns, and a row whose verdict differs is marked with what it was. A column headed Verdict is the college's own unless a "Check:" column follows it, or it holds nothing but verdicts.
- A row with the wrong count of cells is also copied whole into "Check: row to mend", and stays Unreadable until the college clears that cell. Otherwise the download would square it up, and a bonus of 0,25 that was split in two would next be read as 0.
