// The screen where a college checks a list of applicants.
import csv
import test_tabs { BrowserTab, css, open_blank_tab, open_tab }
import time
import server/scenarios { checkpoint, stored_rows, wait }
import ../share/marks { Subject }
import ../share/question { at_least, marks_in, sciences }
import ../share/samples { Sample }
import ../share/terms { Detail, Terms }
import ./account { joined }
import ./cast { Cast, adding, share, terms_for }
import ./codes { OwnCode }
import ./main { play }
import ./people { id_of }

fn terms_of(sample: Sample) -> Terms {
  var terms = terms_for(sample.question)
  if sample.shows_number { terms.details.add(:number) }
  terms
}

// An makes this code, whatever it gives away with her others.
fn Cast.sample(self, sample: Sample) -> OwnCode {
  share(@an, terms_of(sample), accepting: Subject.all)
}

// A sheet with a new code for each of these.
fn Cast.sheet_of(self, rows: [Sample]) -> Text {
  "Code\n{rows.map(row => copy @sample(row).text).join("\n")}"
}

const sheet_field = "Rows, with their headings"

fn replace_sheet(tab: BrowserTab, sheet: Str) {
  tab.type(sheet_field, "")
  tab.paste(sheet_field, sheet)
}

// Fills in the form, with the three sciences, for a college that isn't in Vietnam.
fn open_list(sheet: Str) -> BrowserTab {
  tab = open_blank_tab(browser: "college")
  tab.set_time_zone("America/Chicago")
  tab.visit("/check-list")
  tab.paste(sheet_field, sheet)
  for subject in sciences { tab.click(subject.title) }
  tab
}

// Gives each row's verdict, with its score and its marks.
fn check_at(tab: BrowserTab, cut_off: Str) -> List<Text> {
  tab.type("Cut-off", cut_off)
  tab.click("Check the list")
  tab.texts(css(".judgment"))
}

// Codes for a name, a number and a Mathematics mark: An's 8.40, Bình's 5.00 and Chi's 9.00.
fn Cast.math_codes(self, chis_recipient: Str = "Đại học Huế") -> List<Text> {
  _ = @office.send(adding("Trần Thị Bình", "01000002", "math 5"))
  _ = @office.send(adding("Vũ Chi", "01000003", "math 9"))
  [
    share(@an, math_terms()).text,
    share(joined("binh"), math_terms()).text,
    share(joined("chi"), Terms { ..math_terms(), recipient: chis_recipient }).text,
  ]
}

fn math_terms() -> Terms {
  Terms { ..terms_for(marks_in([:math])), details: Set.of([:name, :number]) }
}

fn open_math_list(sheet: Str) -> BrowserTab {
  tab = open_list(sheet)
  for subject in ["Physics", "Chemistry"] { tab.click(subject) }
  tab
}

const unknown = "Can't tell"
const no_bonus = "The sheet has no Bonus column, so no bonus was added."

test "a visitor gets each row's verdict and the counts, and can filter by verdict"
    with scenarios, test_tabs {
  play(() => {
    rows: List<Sample> = [:marks, :total, :reaches_23_50, :under_25, :no_chemistry, :total_of_four]
    tab = open_list(Cast().sheet_of(rows))
    expect check_at(tab, "24.01")
      == ["Below 24.00", "Below 24.00", unknown, unknown, unknown, unknown]
    edges: List<(Sample, Text, Text)> = [
      (:reaches_23_50, "23.50", "Meets"),
      (:under_25, "24.99", unknown),
      (:under_25, "25.00", "Below"),
      (:total_of_four, "20.75", "Meets"),  // Literature is at most 10 of the 30.75.
      (:total_of_four, "20.76", unknown),
      (:no_chemistry, "10.00", unknown),
    ]
    for (sample, cut_off, verdict) in edges {
      expect check_at(tab, cut_off)[rows.find(sample) else never] == verdict
    }

    expect check_at(tab, "24.00")
      == ["Meets 24.00", "Meets 24.00", unknown, unknown, unknown, unknown]
    expect tab.texts(css(".stats > div"))
      == ["Meets 2", "Below 0", "Can't tell 4", "Wrong person 0", "Shows nothing 0", "Unreadable 0"]

    tab.click("Filter by Verdict")
    tab.click(css("label", text: "Can't tell 4"))
    expect tab.texts(css(".line")) == ["Line 4", "Line 5", "Line 6", "Line 7"]
  })
}

test "a subject counts twice, and the cut-off may go as high as that allows"
    with scenarios, test_tabs {
  play(() => {
    tab = open_list(Cast().sheet_of([:marks, :total]))
    tab.click("Count Mathematics twice")
    expect check_at(tab, "32.40") == ["Meets 32.40", unknown]
    expect tab.is_visible(
      "2 × Mathematics + Physics + Chemistry, with a cut-off of 32.40. Read from Code."
    )
    expect check_at(tab, "28.00") == ["Meets 32.40", "Meets"]
    expect check_at(tab, "40.00") == ["Below 32.40", "Below"]
    expect check_at(tab, each("40.01", "0", "24.005")) == []
    expect tab.is_visible("Enter a cut-off from 0.01 to 40.00, with at most two decimals.")
  })
}

test "a Number is checked against the one that the code shows" with scenarios, test_tabs {
  play(() => {
    cast = Cast()
    (numbered, plain) = (cast.sample(:numbered_total).text, cast.sample(:total).text)
    loose = numbered.lower_ascii().replace("-", "")
    tab = open_list("""
      Code,Number
      {numbered},01000001
      {loose},1000001
      {numbered},01000002
      {plain},01000001
      {plain},01000002
      """)
    expect check_at(tab, "24.00") == [
      "Meets 24.00 Number confirmed Repeated code",
      "Meets 24.00 Number confirmed Repeated code",
      "Wrong person Repeated code",
      "Meets 24.00 Number not confirmed Repeated code",
      "Meets 24.00 Number not confirmed Repeated code",
    ]

    expect tab.texts(css(".statement"))[3] == tab.texts(css(".statement"))[4]
  })
}

test "Số báo danh is read as Number, so it can't be given beside SBD" with scenarios, test_tabs {
  play(() => {
    terms = Terms { ..terms_for(marks_in([:math])), details: Set.of([:name, :number]) }
    code = share(Cast().an, terms).text
    tab = open_list("Mã,Số báo danh\n{code},01000001\n{code},01000002")
    for subject in ["Physics", "Chemistry"] { tab.click(subject) }
    expect check_at(tab, "8.00")
      == ["Meets 8.40 Number confirmed Repeated code", "Wrong person Repeated code"]

    replace_sheet(tab, "Mã,SBD,Số báo danh\n{code},01000001,01000001")
    expect check_at(tab, "8.00") == []
    expect tab.is_visible("“Số báo danh” repeats the column “SBD”.")
  })
}

test "a row has all that Check a code shows, even if it's unreadable" with scenarios, test_tabs {
  play(() => {
    (cast, last_day) = (Cast(), time.Date.of(2027, 4, 30))
    code = share(cast.an, Terms { ..terms_of(:marks), details: Set.of(Detail.all), last_day }).text
    cast.regrade("math 9")
    cast.correct(details => { details.name = "Lê Văn Ân" })
    tab = open_list("Code,Bonus\n{code},x")
    expect check_at(tab, "24") == ["Unreadable A bonus is from 0 to 10, with at most two decimals."]
    parts = css(".identity > *, .alert, .answer .figure, .provenance, .recipient")
    expect tab.texts(parts) == open_tab("/check#{code}").texts(parts)
    expect tab.count(css(".statement .alert")) == 2
  })
}

test "results give their moment in Vietnam, and stay until the next check"
    with scenarios, test_tabs {
  play(() => {
    cast = Cast()
    tab = open_list(cast.sheet_of([:total]))
    expect check_at(tab, "24") == ["Meets 24.00"]
    expect tab.has_text(css(".results [role=status]"), "As of 2027-03-01 16:00:")

    before = tab.texts(css(".results :is(hgroup, .stats, table)"))
    cast.regrade("math 8.39")
    tab.hide()
    wait(9h)
    tab.show()
    tab.type("Cut-off", "30")
    wait(1m)
    expect tab.texts(css(".results :is(hgroup, .stats, table)")) == before
    expect check_at(tab, "24") == ["Below 23.99"]
    expect tab.has_text(css(".results [role=status]"), "As of 2027-03-02 01:01:")
  })
}

test "a list's codes stay out of the address, the log, the store and the browser's storage"
    with scenarios, test_tabs {
  play(() => {
    code = Cast().sample(:total).text
    wait(1m)  // so that the sign-in has saved when An was last seen
    (rows, since) = (stored_rows(), checkpoint())
    tab = open_list("Code\n{code}")
    expect check_at(tab, "24") == ["Meets 24.00"]
    wait(1m)
    expect tab.address() == "/check-list" and stored_rows() == rows
    expect since.places_reached(code) == [] and since.places_reached(code.replace("-", "")) == []
    for area in test_tabs.TabStorageArea.all {
      expect not tab.stored_keys(area).any(key => tab.stored(area, key)?.contains(code) == true)
    }
  })
}

test "a sheet that's refused says why, and has no results" with scenarios, test_tabs {
  play(() => {
    tab = open_list("Code\nabc")
    expect check_at(tab, "24") == ["Shows nothing"]
    (sheet, reason) = each(
      ("Code\n" + "abc\n".repeat(2_001), "Check up to 2,000 rows at a time."),
      ("Name\nAn", "The headings have to include Code (or Mã)."),
      ("Code,Mã\na,b", "“Mã” repeats the column “Code”."),
    )
    replace_sheet(tab, sheet)
    expect check_at(tab, "24") == [] and tab.is_visible(reason)
  })
}

test "ditto marks refuse the list, and give nobody another's verdict" with scenarios, test_tabs {
  play(() => {
    [ans, binhs, chis] = Cast().math_codes() else never
    tab = open_math_list(
      "Họ tên\tNgành\tMã\nAn\tKinh tế\t{ans}\nBình\t\"\t{binhs}\nChi\t\"\t{chis}"
    )
    expect check_at(tab, "8.00") == []
    expect tab.is_visible("Line 3 can't be split into cells. Check its quotation marks.")
  })
}

test "unlike an import, a list keeps an unknown column and a stray quotation mark"
    with scenarios, test_tabs {
  play(() => {
    code = share(Cast().an, math_terms()).text
    tab = open_math_list("STT,Name,Code\n1,Lê \"Bin\" An,{code}")
    expect check_at(tab, "8.00") == ["Meets 8.40"]
    expect tab.texts(css(".own small")) == ["1 · Lê \"Bin\" An · {code}"]
  })
}

test "a link is read in any case, but not one to another screen" with scenarios, test_tabs {
  play(() => {
    code = share(Cast().an, math_terms()).text
    tab = open_math_list(
      "Code\nHTTPS://X.EXAMPLE/CHECK#{code.lower_ascii()}\nhttps://x.example/check-list#{code}"
    )
    expect check_at(tab, "8.00") == ["Meets 8.40", "Shows nothing"]
  })
}

test "on a phone, each verdict can be read without scrolling sideways" with scenarios, test_tabs {
  play(() => {
    cast = Cast()
    cast.correct(details => { details.name = "W".repeat(100) })
    long = share(cast.an, terms_for(marks_in(sciences), "W".repeat(120))).text
    tab = open_list("Code,Number,Note\n{long},01000001,{"W".repeat(300)}\nabc,1,\nabc,,")
    tab.resize(390, 800)
    expect check_at(tab, "24").size == 3
    expect not tab.overflows_horizontally(css("html, main, nav, .results *:has(> table), td"))
    expect tab.bounding_boxes(css(".judgment"))
      .all(box => box.x >= 0.0 and box.x + box.width <= 390.0)
  })
}

test "the link to it fits beside all the others, on a phone and on a tablet"
    with scenarios, test_tabs {
  play(() => {
    cast = Cast()
    _ = cast.office.send(Server.people.set_role(id_of(cast.office, "an"), :officer))
    tab = cast.an.open_tab("/")
    tab.click("Check a list")
    expect tab.address() == "/check-list" and tab.count(css(".shell > header nav a")) == 6
    for width in [390, 800] {
      tab.resize(width, 800)
      expect not tab.overflows_horizontally(css("html, nav"))
    }
  })
}

// ## The download

fn download(tab: BrowserTab) -> Text {
  tab.click("Download")
  (tab.downloads().last() else never).body.utf8() else never
}

fn column(file: Str, heading: Str) -> List<Text> {
  rows = csv.rows(file, ',')
  at = rows[0].find(heading) else panic("there's no column {heading}")
  rows[1..].map(row => copy row[at])
}

test "bonuses count, and the download has the sheet's own columns and then the results"
    with scenarios, test_tabs {
  play(() => {
    cast = Cast()
    tab = open_list("""
      Hồ sơ;Mã;Điểm ưu tiên
      001;{cast.sample(:marks).text};0,25
      002;{cast.sample(:total).text};0.24
      003;{cast.sample(:reaches_23_50).text};0.75
      004;{cast.sample(:under_25).text};0.255
      Huế 5;{cast.sample(:reaches_24).text};
      """)
    bad_bonus = "Unreadable A bonus is from 0 to 10, with at most two decimals."
    expect check_at(tab, "24.25") == ["Meets 24.25", "Below 24.24", "Meets", bad_bonus, unknown]

    file = download(tab)
    expect file.starts_with("\u{feff}Hồ sơ,Mã,Điểm ưu tiên,Verdict,")
    expect column(file, "Hồ sơ") == ["001", "002", "003", "004", "Huế 5"]
    expect column(file, "Verdict") == ["Meets", "Below", "Meets", "Unreadable", unknown]
    expect column(file, "Check: score") == ["24.25", "24.24", "", "", ""]
  })
}

test "withdrawn, expired and unknown codes have the same row, on the page and in the download"
    with scenarios, test_tabs {
  play(() => {
    cast = Cast()
    withdrawn = cast.sample(:total)
    expired =
      share(cast.an, Terms { ..terms_of(:numbered_total), last_day: time.Date.of(2027, 3, 1) })
    cast.an.send(Server.codes.withdraw(withdrawn.id))
    wait(8h)
    cast.regrade("math 8.5")
    cast.correct(details => { details.name = "Lê Văn Ân" })
    codes: List<Text> = [withdrawn.text, expired.text, "0000-0000-0000-0000", "abc"]
    tab = open_list("Code,Number\n{codes.map(code => "{code},01000001").join("\n")}")
    expect check_at(tab, "24.00") == List.filled(4, Text("Shows nothing"))
    expect Set.of(tab.texts(css("td:last-child"))).size == 1

    file = download(tab)
    for heading in csv.rows(file, ',')[0] {
      expect (Set.of(column(file, heading)).size > 1)
        == (heading == "Code" or heading == "Check: line")
    }
  })
}

test "two candidates with the same answer have the same results, and no cell is a formula"
    with scenarios, test_tabs {
  play(() => {
    cast = Cast()
    _ = cast.office.send(adding("Trần Thị Bình", "01000002", "math 10 physics 10 chemistry 10"))
    binh = joined("binh")
    terms = Terms { ..terms_for(at_least(23.5, sciences), "=1+1"), details: Set() }
    perfect = share(binh, terms_for(at_least(30, sciences)), accepting: sciences)
    tab = open_list("Code\n{share(cast.an, terms).text}\n{share(binh, terms).text}\n{perfect.text}")
    for cut_off in ["0.01", "23.50", "23.51", "24.01", "30.00"] {
      found = check_at(tab, cut_off)
      expect found[0] == found[1] and Set.of(tab.texts(css(".statement"))[..2]).size == 1
    }

    expect check_at(tab, "24.00") == [unknown, unknown, "Meets 30.00"]
    expect column(download(tab), "Check: who it's for (the candidate's own words)")
      == ["'=1+1", "'=1+1", "Đại học Huế"]
  })
}

test "results can't be downloaded after an edit, even one that's undone" with scenarios, test_tabs {
  play(() => {
    tab = open_list("Code\nabc")
    _ = check_at(tab, "24")
    expect tab.is_enabled("Download")
    match each(0..4) {
      0 => for sheet in ["Code\nabd", "Code\nabc"] { replace_sheet(tab, sheet) }
      1 => for _ in 0..2 { tab.click("History") }
      2 => tab.click("Count Physics twice")
      else => tab.type("Cut-off", "25")
    }

    expect tab.is_disabled("Download") and tab.count(css(".edited")) == 1
    tab.click("Check the list")
    expect tab.is_enabled("Download") and tab.count(css(".edited")) == 0
  })
}

test "nor after an edit that's made while they're on their way" with scenarios, test_tabs {
  play(() => {
    tab = open_list(Cast().sheet_of([:total]))
    tab.set_network(:late_reply(3s), only: "/_calls/visitors/look_up_all")
    expect check_at(tab, "24") == []
    tab.type("Cut-off", "25")
    wait(5s)
    expect tab.texts(css(".judgment")) == ["Meets 24.00"] and tab.is_disabled("Download")
  })
}

test "the download has all of 2,000 rows in order, even while a filter is on"
    with scenarios, test_tabs {
  set_time_limit(5m)
  play(() => {
    var codes = List.filled_by(2_000, n => n.zero_pad(16))
    codes[1_500] = Cast().sample(:total).text
    tab = open_list("Code\n{codes.join("\n")}")
    _ = check_at(tab, "24")
    tab.click("Filter by Verdict")
    tab.click(css("label", text: "Meets 1"))
    tab.press("escape")
    expect tab.texts(css(".line")) == ["Line 1502"]

    file = download(tab)
    expect column(file, "Code") == codes
    expect column(file, "Verdict")
      == List.filled_by(2_000, n => Text(if n == 1_500 { "Meets" } else { "Shows nothing" }))
  })
}

test "a download is checked again after the appeals, and changed verdicts are marked"
    with scenarios, test_tabs {
  play(() => {
    cast = Cast()
    codes = [Sample.marks, :total, :reaches_23_50, :reaches_24].map(it => cast.sample(it))
    tab = open_list("Code\n{codes.map(code => copy code.text).join("\n")}")
    expect check_at(tab, "24.00") == ["Meets 24.00", "Meets 24.00", unknown, "Meets"]
    first = download(tab)

    cast.regrade("math 8.39")
    cast.an.send(Server.codes.withdraw(codes[0].id))
    tab.add_file("verdicts.csv", "text/csv", first)
    tab.drop_files(css(".drop-zone"), ["verdicts.csv"])
    expect tab.is_disabled("Download")
    expect check_at(tab, "24.00")
      == ["Shows nothing Was Meets", "Below 23.99 Was Meets", unknown, "Below Was Meets"]
    expect tab.texts(css("tr:has(.alert) .line")) == ["Line 3", "Line 5"]
    tab.click("Only changed verdicts (3)")
    expect tab.texts(css(".line")) == ["Line 2", "Line 3", "Line 5"]

    second = download(tab)
    expect second.lines()[0] == first.lines()[0]
    expect column(second, "Check: was") == ["Meets", "Meets", "", "Meets"]

    cast.remove_mark(:chemistry)
    expect check_at(tab, "24.00")[1] == "Can't tell Was Meets"
    expect tab.texts(css("tr:has(.alert) .line")).has("Line 3")
    expect column(download(tab), "Check: regrade")[1] == "changed by a regrade"
  })
}

test "quoted line breaks and ditto marks are read, and so is their download"
    with scenarios, test_tabs {
  play(() => {
    [ans, binhs, chis] = Cast().math_codes("{",".repeat(40)}\n{",".repeat(40)}") else never
    tab = open_math_list(
      "Họ tên,Ngành,Mã\nAn,\"Kinh tế\nđối ngoại\",{ans}\nBình,\"\"\"\",{binhs}\nChi,\"\"\"\",{chis}"
    )
    for _ in 0..2 {
      expect check_at(tab, "8.00") == ["Meets 8.40", "Below 5.00", "Meets 9.00"]
      expect tab.is_visible(no_bonus)
      replace_sheet(tab, download(tab))
    }
  })
}

test "wrapped headings are read, in a download too" with scenarios, test_tabs {
  play(() => {
    (code, gap) = (share(Cast().an, math_terms()).text, each("\n", "  "))
    tab = open_math_list(
      "Mã\t\"Số báo{gap}danh\"\t\"Điểm{gap}ưu tiên\"\n{code}\t01000001\t0,25\n{code}\t01000002\t0,25"
    )
    for _ in 0..2 {
      expect check_at(tab, "8.50")
        == ["Meets 8.65 Number confirmed Repeated code", "Wrong person Repeated code"]
      expect not tab.is_visible(no_bonus)
      replace_sheet(tab, download(tab))
    }
  })
}

test "a link is judged as its code is, and is downloaded as it was given"
    with scenarios, test_tabs {
  play(() => {
    (cast, link) = (Cast(), "https://results.example.com/check#")
    code = share(cast.an, math_terms())
    cells: List<Text> = ["{link}{code.text}", code.text, link]
    tab = open_math_list("Mã\n{cells.join("\n")}")
    for _ in 0..2 {
      expect check_at(tab, "8.00")
        == ["Meets 8.40 Repeated code", "Meets 8.40 Repeated code", "Shows nothing"]
      file = download(tab)
      expect column(file, "Mã") == cells
      replace_sheet(tab, file)
    }

    cast.an.send(Server.codes.withdraw(code.id))
    replace_sheet(tab, "Mã\n{link}{code.text}\n{link}0000-0000-0000-0000")
    expect check_at(tab, "8.00") == ["Shows nothing", "Shows nothing"]
    expect Set.of(tab.texts(css("td:last-child"))).size == 1
  })
}
