# Reviews

## 2027-01-08, at 8d62ccf
Two bugs were found. In the cases, An has Mathematics 8.40, Physics 7.85 and Chemistry 7.75.

### Bugs, worst first

**1. Two ditto marks in a pasted list drop one applicant, and give another her verdict.**
- Input: An, Bình and Chi each have a code for their Mathematics mark, which is 8.40, 5.00 and 9.00. In Check a list, choose Mathematics and a cut-off of 8, and paste these cells, with a tab for each →. The college has written `"` for "as above" in a column of its own.

      Họ tên→Ngành→Mã
      An→Kinh tế→(An's code)
      Bình→"→(Bình's code)
      Chi→"→(Chi's code)

- Right answer: three rows, Meets, Below and Meets, or else a refusal. NOTES.md says that each row is judged from its own code alone, and that a list is refused if a quotation mark leaves it unclear where a row ends. With Chi's line left out, it is refused.
- What it did: it gave two rows and "Meets 2, Below 0", with no warning. Line 3 is Bình's, and says **Meets 9.00**, beside Chi's card. Bình's code is never checked, and Chi has no row. The download merges them too. With the ditto marks in a column after the code, Bình's verdict is right, and Chi still has no row.

**2. After renames, a code that's listed under another recipient silences the warning.**
- Input: An makes a code for "ĐHQG" with the total of Mathematics, Physics and Chemistry, and renames that recipient to "ĐHQG Hà Nội". She makes another for "ĐHQG" with her Chemistry mark, and renames that one to "ĐHQG HCM". She then previews and makes a third for "ĐHQG", with the total of Mathematics and Physics.
- Right answer: a warning that they could work out Chemistry, since Hà Nội would have 24.00 − 16.25. NOTES.md says that the warning counts the codes of all linked names, and that "only a code that's listed with the new one can excuse a mark by showing it". The Chemistry code isn't listed with it.
- What it did: it gave no warning, made the code with nothing accepted, and had no notice in My codes. The same preview does warn before the Chemistry code is made. It also warns afterwards if the third code has the two marks in place of their total.

### For the owner to decide
The notes allow each of these. Each was tried, and could hurt someone.
- **A heading that's nearly right loses the bonus.** "Điểm ưu tiên" with a line break or two spaces in it is the college's own column. So 8.40 with a bonus of 0,25 is Below 8.50. The only sign is that "Read from Mã." doesn't name it.
- **A link in a list shows nothing.** A code's page offers "Copy a link", but that link under Code gets Shows nothing, as a withdrawn code does.
- **A name that was held between two renames is forgotten.** Share Mathematics with "FTU", and rename it to "Ngoại thương" and then "ĐH Ngoại thương". A total of Mathematics and Physics for "Ngoại thương" gets no warning. One for "FTU" does, but then no notice, since it's listed apart.
- **A join doesn't warn.** Join a recipient whose withdrawn code showed Mathematics with one who has that total. She's never told that they can work out Physics, since the notice leaves out ended codes.
- **Spelling decides who is the same recipient.** "Kỹ thuật" and "Kĩ thuật" are two, so a mark for one and a total for the other get no warning. "Bảo Việt" and "Báo Việt" are one, so a mark that one is shown excuses giving it away to the other.
- **A range of one hundredth gets no warning or notice.** Share the totals of Mathematics + Physics and Mathematics + Chemistry, and whether Physics + Chemistry reaches 15.59 and 15.62. Only her real three marks fit.
- **An officer with a second account can make codes in a candidate's name,** by handing it her record. Until it's handed back, she sees neither the record nor the correction.
- **The server's log says which account made a code or renamed a recipient,** and when. Rule 21 says that nobody else can tell of a rename.

### Tried, with nothing found
All of it was on the built server, and in Chromium where there's a page, except for midnight, which was simulated.
- Renames and joins: cancelled, repeated, with blank and odd names, and from a page that another device had made out of date.
- 4,800 verdicts and scores from 400 random codes, with doubled subjects, bonuses and ties, against a separate model. Lists in UTF-16, with CR line ends, with separate accents or formulas, and a download of 2,000 wide rows checked again.
- Strangers and officers calling a candidate's routes, a repeated call, racing codes and joins, 220 codes sent eight at a time, and a restart after a kill.
- A visitor's open page across a withdrawal, an outage and midnight. It's sent nothing after a rename or a harmless regrade.
- Odd marks, thresholds, dates and addresses, two officers regrading at once, and signing out on a shared computer.
- A register of 300,000 candidates, which is searched in 0.4 s and restarts in 2 s.
