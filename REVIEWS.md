# Reviews
The three bugs below have since been fixed, and so have the first review's gaps about a wrapped heading and a link in a list. The other gaps stay as they are.

## 2027-01-08, second review, at 5d1db64
This looked where the review below didn't: the officers' side, accounts and mail, upgrades, and a register of national size. One new bug was found. No code has changed since that review, so its two bugs are still open.

### Bug

**1. With 620,000 candidates, officers can't open the register.**
- Input: on the built server with its default settings, import 310 sheets of 2,000 rows like this one, each row with its own number and address. Then sign in as an officer, or press Candidates.

      Name,Number,Born,Email,Math,Lit,Phys,Chem
      Lê Văn An,00000007,14/05/2008,c7@example.com,8.4,6.75,7.85,7.75

- Right answer: the first 25 candidates, with the search box, Import and Add a candidate. README.md says that this is an office for Vietnam's graduation exam, which about a million people sit each year. No page limits the register's size, and every import was accepted.
- What it did: the screen has only "Something went wrong." and "Go to the first page", which leads back to it. `register/list` answers 507, "this needs more than a request's memory limit", also after a restart. It still answers at 600,000.
- So no link leads to a record, and nobody can regrade, correct, add or import without typing an address by hand, such as `/candidates?search=00000007`. Records can't be deleted, so the office can't get back under that size.

### For the owner to decide
No rule forbids these. Each was tried, and could hurt someone.
- **An import's preview leaves out the date of birth.** A sheet that puts the month first has 5/4/2008 for the 4th of May. That's "Ready to import", and is saved as the 5th of April, with nothing on the screen to show it.
- **Any officer can end all of a candidate's codes, and she isn't told.** Disabling her account and enabling it again adds nothing to her record. My codes says Withdrawn, as if she had done it, and the codes never work again.
- **A regrade names its officer only by name.** Two officers who are both Nguyễn Thị Hoa can't be told apart in a record's history.
- **A mistyped code leaves the last applicant's answer on the screen.** In Check a code, enter a good code and then one that's a character short. The first card stays under the error, and it needn't have a name on it.
- **Searching for a full name finds other people.** "Lê Văn An" also finds Lê Văn Bình and Lê Văn Dũng, since "an" is in "Văn". In quotation marks, it finds nobody.
- **An expired invitation locks a candidate out.** After eight days she can't create an account or get a password link, until an officer acts. Had she never been invited, she could have joined.
- **Withdrawing a first-release code weakens the warning.** The code leaves My codes, and a new code that gives a mark away with it gets only the general warning, which harmless ones get too. A new email address does the same to a candidate's own codes.

### Tried, with nothing found
All of it was on the built server, and in Chromium where there's a page. The expired invitation above was simulated.
- Data from each of the three earlier saved formats, upgraded directly and in turn, after a kill. Answers, flags, withdrawals and histories were kept. An older build refuses the newer data.
- A data file that's cut short or missing, and a second server on the same folder. Each refuses to start, so no withdrawn code came back.
- 1,470 codes made while their account was being disabled or its record handed on. None stayed active.
- Joining and invitations through a mail relay that refuses some addresses, puts off others, or is down across a restart. Officers acting on an admin, a demoted officer's open pages, and People with 100,000 accounts.
- Imports with odd addresses, marks, dates and separators, and one of 30,000 rows, which is refused.
- Regrades and corrections that were cancelled, reloaded or overtaken by another officer, half-typed dates, and a name typed through an input method.
- A withdrawn code entered again on a slow or dead network, or left in a hidden tab, and dates in other time zones.
- A list with quotation marks, line breaks and formulas in its own cells and its recipients' names, downloaded and checked again twice. Each verdict's filter.

Not tried: opening a download in a spreadsheet, and restoring a backup.

## 2027-01-08, at 8d62ccf
Two bugs were found. In the cases, An has Mathematics 8.40, Physics 7.85 and Chemistry 7.75.

### Bugs, worst first

**1. Two ditto marks in a pasted list drop one applicant, and give another her verdict.**
- Input: An, Bình and Chi each have a code for their Mathematics mark, which is 8.40, 5.00 and 9.00. In Check a list, choose Mathematics and a cut-off of 8, and paste these cells, with a tab for each →. The college has written `"` for "as above" in a column of its own.

      Họ tên→Ngành→Mã
      An→Kinh tế→(An's code)
      Bình→"→(Bình's code)
      Chi→"→(Chi's code)

- Right answer: three rows, Meets, Below and Meets, or else a refusal. NOTES.md says that each row is judged from its own code alone, and that a list is refused if a quotation mark leaves it unclear where a row ends. With Chi's line left out, it is refused.
- What it did: it gave two rows and "Meets 2, Below 0", with no warning. Line 3 is Bình's, and says **Meets 9.00**, beside Chi's card. Bình's code is never checked, and Chi has no row. The download merges them too. With the ditto marks in a column after the code, Bình's verdict is right, and Chi still has no row.

**2. After renames, a code that's listed under another recipient silences the warning.**
- Input: An makes a code for "ĐHQG" with the total of Mathematics, Physics and Chemistry, and renames that recipient to "ĐHQG Hà Nội". She makes another for "ĐHQG" with her Chemistry mark, and renames that one to "ĐHQG HCM". She then previews and makes a third for "ĐHQG", with the total of Mathematics and Physics.
- Right answer: a warning that they could work out Chemistry, since Hà Nội would have 24.00 − 16.25. NOTES.md says that the warning counts the codes of all linked names, and that "only a code that's listed with the new one can excuse a mark by showing it". The Chemistry code isn't listed with it.
- What it did: it gave no warning, made the code with nothing accepted, and had no notice in My codes. The same preview does warn before the Chemistry code is made. It also warns afterwards if the third code has the two marks in place of their total.

### For the owner to decide
The notes allow each of these. Each was tried, and could hurt someone.
- **A heading that's nearly right loses the bonus.** "Điểm ưu tiên" with a line break or two spaces in it is the college's own column. So 8.40 with a bonus of 0,25 is Below 8.50. The only sign is that "Read from Mã." doesn't name it.
- **A link in a list shows nothing.** A code's page offers "Copy a link", but that link under Code gets Shows nothing, as a withdrawn code does.
- **A name that was held between two renames is forgotten.** Share Mathematics with "FTU", and rename it to "Ngoại thương" and then "ĐH Ngoại thương". A total of Mathematics and Physics for "Ngoại thương" gets no warning. One for "FTU" does, but then no notice, since it's listed apart.
- **A join doesn't warn.** Join a recipient whose withdrawn code showed Mathematics with one who has that total. She's never told that they can work out Physics, since the notice leaves out ended codes.
- **Spelling decides who is the same recipient.** "Kỹ thuật" and "Kĩ thuật" are two, so a mark for one and a total for the other get no warning. "Bảo Việt" and "Báo Việt" are one, so a mark that one is shown excuses giving it away to the other.
- **A range of one hundredth gets no warning or notice.** Share the totals of Mathematics + Physics and Mathematics + Chemistry, and whether Physics + Chemistry reaches 15.59 and 15.62. Only her real three marks fit.
- **An officer with a second account can make codes in a candidate's name,** by handing it her record. Until it's handed back, she sees neither the record nor the correction.
- **The server's log says which account made a code or renamed a recipient,** and when. Rule 21 says that nobody else can tell of a rename.

### Tried, with nothing found
All of it was on the built server, and in Chromium where there's a page, except for midnight, which was simulated.
- Renames and joins: cancelled, repeated, with blank and odd names, and from a page that another device had made out of date.
- 4,800 verdicts and scores from 400 random codes, with doubled subjects, bonuses and ties, against a separate model. Lists in UTF-16, with CR line ends, with separate accents or formulas, and a download of 2,000 wide rows checked again.
- Strangers and officers calling a candidate's routes, a repeated call, racing codes and joins, 220 codes sent eight at a time, and a restart after a kill.
- A visitor's open page across a withdrawal, an outage and midnight. It's sent nothing after a rename or a harmless regrade.
- Odd marks, thresholds, dates and addresses, two officers regrading at once, and signing out on a shared computer.
- A register of 300,000 candidates, which is searched in 0.4 s and restarts in 2 s.
