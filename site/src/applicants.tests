fn refusal_of(text: Str) -> Text? {
  _ = read(text) catch refusal { return refusal.message }
  none
}

test "cells are read under English or Vietnamese headings, whatever separates them" {
  text = each(
    "File,Code,Number,Bonus\nHS1,7KQ2-M9XD-4HTB-C8W0,01000001,0.25\n",
    "\u{feff}Hồ sơ;Điểm ưu tiên;SBD;Mã\r\nHS1;0,25;1000001;7kq2m9xd4htbc8wo\r\n;;;\r\n",
    "File,Mã,Số báo danh,Bonus\nHS1,7KQ2-M9XD-4HTB-C8W0,01000001,0.25",
    "file\t ma\u{303} \tsbd\tDIEM UU TIEN\nHS1\t7KQ2 M9XD 4HTB C8W0\t\u{a0}01000001 \t0,25",
  )
  [row] = read(text).rows else never
  expect (row.line, row.cells[0], row.code) == (2, "HS1", "7KQ2M9XD4HTBC8W0")
  expect row.number == "01000001" and row.reading == :readable(0.25)
}

test "a Number and a bonus may be blank, or have no column" {
  [row] = read(each("Code\nabc", "Code,Number,Bonus\nabc, ,")).rows else never
  expect row.number is none and row.reading == :readable(0)
}

test "a bad row has its reason and its line, and the others are still read" {
  text = """

    Code,Number,Bonus
    a,,0.255
    a,,10.01
    a,,-1

    a,100001,
    a,0100000x,
    a,,0,25
    a
    ,01000001,10
    """
  bad_bonus = Reading.unreadable("A bonus is from 0 to 10, with at most two decimals.")
  bad_number = Reading.unreadable("A Number has 8 digits, or 7 if it has lost its leading zero.")
  expect read(text).rows.map(row => (row.line, copy row.reading)) == [
    (3, bad_bonus),
    (4, bad_bonus),
    (5, bad_bonus),
    (7, bad_number),
    (8, bad_number),
    (9, :unreadable("This has 4 cells, and should have 3.")),
    (10, :unreadable("This has 1 cell, and should have 3.")),
    (11, :readable(10)),
  ]
}

test "short rows and commas in the college's own cells don't hide the headings" {
  text = "Code\tAddress\na\nb\t1, Lê Lợi, Huế\nc\t2, Lê Lợi, Huế\nd\t3, Lê Lợi, Huế"
  expect read(text).rows.map(row => row.reading is :readable(_)) == [false, true, true, true]
}

test "a quotation mark in a cell is kept, and one that's left open refuses the list" {
  expect read("Code\tName\na\tLê \"Bin\" An\nb\t\"Bin\" An").rows.map(row => copy row.cells[1])
    == [`Lê "Bin" An`, `"Bin" An`]
  expect refusal_of("Code,Name\na,An\nb,\"Bin\nc,Chi")
    == "Line 3 can't be split into cells. Check its quotation marks."
}

test "quotation marks that join two applicants' lines refuse the list" {
  sheet = each(
    "Họ tên|Ngành|Mã\nAn|Kinh tế|a\nBình|\"|b\nChi|\"|c",
    "Họ tên|Mã|Ngành\nAn|a|Kinh tế\nBình|b|\"\nChi|c|\"",
    "Họ tên|Ngành|Mã\nAn|Kinh tế|a\nBình|\"|\nChi|\"|c",
    "Họ tên|Ngành|Mã\nAn|Kinh tế|a\nBình|\"|b\n\nChi|\"|c",
    "Họ tên|Ngành|Mã\nAn|Kinh tế|a\nBình|\"Luật|b\nChi|Luật\"|c",
    "Mã\na\n\"\nb\n\"",
  )
  expect refusal_of(
    sheet.replace("|", each("\t", ",", ";")).replace("\n", each("\n", "\r\n", "\r"))
  ) == "Line 3 can't be split into cells. Check its quotation marks."
}

test "a cell may have line breaks, so long as only one of its lines could be a whole row" {
  address = each("Huế\n\nViệt Nam", "1, Huế\nViệt Nam", "1, Lê Lợi\r\nHuế, Việt Nam\r\n")
  rows = read("Address,Code,Name\n\"{address}\",a,An\n,b,Bình").rows
  expect rows.map(row => (copy row.cells[0], copy row.code)) == [(address, "A"), ("", "B")]
  expect refusal_of("Address,Code,Name\n\"1, Lê Lợi, Huế\nViệt Nam\",a,An") is not none
}

test "nor can the headings swallow a row" {
  expect refusal_of("Code,\"Note\na,\"\nb,")
    == "Line 1 can't be split into cells. Check its quotation marks."
}

// What a college may write in a column of its own, with no thought of how CSV is quoted.
table OwnCell | text: Str {
  word        | "Luật"
  blank       | ""
  ditto       | `"`
  doubled     | `""`
  opening     | `"Luật`
  closing     | `Luật"`
}

test "unless a list is refused, each line has a row, which is judged by no other line's code" (
  drawn: List<(OwnCell, OwnCell)>,
) {
  (separator, code_at) = (each("\t", ",", ";"), each(0..3))
  var lines = List<Text>()
  for i, (first, second) in [(OwnCell.word, OwnCell.word)] + drawn[..min(drawn.size, 4)] {
    var cells: List<Text> = [first.text, second.text]
    cells.insert(code_at, if i == 0 { "Code" } else { "{i + 1}" })
    lines.push(cells.join(separator))
  }

  rows = read(lines.join("\n")).rows catch _ { return }
  expect rows.map(row => row.line) == List.filled_by(lines.size - 1, i => i + 2)
  expect rows.all(row => row.reading is :unreadable(_) or row.code == "{row.line}")
}

test "a missing Code heading is refused, and so is one of the three twice" {
  expect refusal_of(each("", "Name,Number\nAn,01000001", "7KQ2-M9XD-4HTB-C8WN"))
    == "The headings have to include Code (or Mã)."
  expect refusal_of("Code,Mã\na,b") == "“Mã” repeats the column “Code”."
  expect refusal_of("Code,SBD,Number") == "“Number” repeats the column “SBD”."
  expect refusal_of("Code,Number,SO BAO DANH") == "“SO BAO DANH” repeats the column “Number”."
  expect refusal_of("Code,Bonus,bonus") == "“bonus” repeats the column “Bonus”."
  expect refusal_of("Code,Bonus,Điểm  ưu tiên") == "“Điểm  ưu tiên” repeats the column “Bonus”."
  expect refusal_of("Code,Note,Note,,") is none
}

test "2,000 rows are read, not counting blank ones, and one more is refused" {
  expect read("Code\n" + "abc\n\n".repeat(2_000)).rows.size == 2_000
  expect refusal_of("Code\n" + "abc\n".repeat(2_001)) == "Check up to 2,000 rows at a time."
}

test "no text makes it panic" (text: Text) {
  _ = refusal_of(text)
  _ = refusal_of("Code,Number,Bonus\n{text},{text},{text}")
}
