import unicode
import ../share/marks { marks_of }
import ../share/sheet_text { Gap, respaced }

fn problems_in(text: Str) -> List<Text> { read(text).problems.map(it => "{it.line}: {it.message}") }

test "cells are read under English or Vietnamese headings, whatever separates them" {
  text = each(
    "Name,Number,Born,Email,Physics,History,Math\nLê An,01000001,2008-05-04,an@example.com,7,,8.25\n",
    "\u{feff}SBD;Họ và tên;Ngày sinh;Email;Toán;Vật lí\r\n01000001;Lê An;4/5/2008;AN@example.com;8,25;7\r\n;;;;;\r\n",
    "name\tnumber\tborn\temail\ttoan\tphys\n Lê An \t01000001\t04/05/2008\tan@example.com\t8,25\t7,0",
  )
  Reading { rows: [row], problems: [] } = read(text) else never
  Details { name, number, born, email } = row.details
  expect "{name} {number} {born} {email}" == "Lê An 01000001 2008-05-04 an@example.com"
  expect row.marks == marks_of("math 8.25 physics 7")
}

test "each subject is one column, whether its heading ends in i or y, in any case" {
  subject = each(Subject.all)
  spelled = subject.vietnamese.replace("í", each("í", "ý", "y", "y\u{301}"))
  heading = each(spelled, unicode.upper(spelled))
  (header, row) = ("Name,Number,Born,Email,{heading}", "An,01000001,2008-05-04,an@example.com,8")
  expect read("{header}\n{row}").rows.map(it => it.marks) == [marks_of("{subject.name} 8")]
  expect problems_in("{header},{subject.vietnamese}")
    == ["1: “{subject.vietnamese}” repeats another column."]
}

test "how its headings are spaced makes no difference to a sheet" (
  first: Gap,
  second: Gap?,
  is_padded: Bool,
) {
  (subject, separator) = (each(Subject.all), each("\t", ",", ";"))
  headings = ["Họ và tên", "Số báo danh", "Ngày sinh", "Email", subject.vietnamese].map(
    heading => respaced(heading, first, second, is_padded)
  )
  cells = ["Lê An", "01000001", "4/5/2008", "an@example.com", "8"]
  Reading { rows: [row], problems: [] } =
    read("{headings.join(separator)}\n{cells.join(separator)}") else panic("it has one good row")
  Details { name, number, born, email } = row.details
  expect "{name} {number} {born} {email}" == "Lê An 01000001 2008-05-04 an@example.com"
  expect row.marks == marks_of("{subject.name} 8")
}

test "each bad row is reported with its line" {
  text = """
    Name,Number,Born,Email,Math
    An,1000001,2008-05-04,an@example.com,8
    An,01000001,5/14/2008,an@example.com,8
    An,01000001,4/5/08,an@example.com,8

    An,01000001,2008-05-04,an,8
    An,01000001,2008-05-04,an@example.com,8,25
    An,01000001,2008-05-04,an@example.com,11
    An,01000001,2008-05-04,an@example.com,
    """
  expect problems_in(text) == [
    "2: A candidate number has 8 digits.",
    "3: Write the date of birth as 31/05/2008 or 2008-05-31.",
    "4: Write the date of birth as 31/05/2008 or 2008-05-31.",
    "6: That isn't an email address.",
    "7: This has 6 cells, but there are 5 headings.",
    "8: Mathematics has to be 0 to 10, with at most two decimals.",
    "9: Enter a mark for at least one subject.",
  ]
}

test "whatever quotation marks the names have, each line is a candidate, or there's a problem" {
  names = List.filled_by(2, _ => each("An", `"`, `""`, `"An`, `An"`))
  (separator, name_at) = (each("\t", ","), each(0..6))
  var table: List<List<Text>> = [["Number", "Born", "Email", "Math", "Lit"]]
  for i in 0..2 {
    table.push(["0100000{i}", "2008-05-04", "c{i}@example.com", "8", "7"])
  }

  for i in 0..3 {
    table[i].insert(name_at, if i == 0 { "Name" } else { names[i - 1] })
  }

  reading = read(table.map(cells => cells.join(separator)).join("\n"))
  expect reading.problems.size > 0 or reading.rows.map(row => row.line) == [2, 3]
}

test "headings that are unknown, repeated or missing are refused" {
  expect problems_in("Name,Number,Born,Email,Maths") == ["1: “Maths” isn't a known heading."]
  expect problems_in("STT,Name,Number,Born,Email,Math") == ["1: “STT” isn't a known heading."]
  expect problems_in("Name,Number,Born,Email,Math,Toán") == ["1: “Toán” repeats another column."]
  expect problems_in("Name,Math")
    == ["1: The headings have to include Name, Number, Born and Email."]
}

test "2,000 rows are read, and one more is refused" {
  (header, row) = ("Name,Number,Born,Email,Math\n", "An,01000001,2008-05-04,an@example.com,8\n")
  expect read(header + row.repeat(2_000)).rows.size == 2_000
  expect problems_in(header + row.repeat(2_001))
    == ["2002: Import up to 2,000 candidates at a time."]
}

test "no text makes it panic" (text: Text) {
  _ = read(text)
  _ = read("Name,Number,Born,Email,Math\nAn,01000001,{text},{text},{text}")
}
