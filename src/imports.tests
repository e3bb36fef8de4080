import test_tabs { BrowserTab, css }
import server/scenarios { wait }
import ../share/marks { marks_of }
import ./account { joined, signed_in }
import ./cast { adding }
import ./main { play }
import ./register
import ./results

const two_rows = """
  Name,Number,Born,Email,Math,History
  Lê An,01000001,14/05/2008,an@example.com,8.25,
  Vũ Chi,01000002,01/12/2008,chi@example.com,6,9.5
  """

test "one bad row stops them all" with scenarios {
  play(() => {
    office = signed_in("admin")
    (third, refusal) = each(
      ("Hà,01000001,2008-01-01,ha@example.com,5,", "Line 4: Line 2 has the same number"),
      ("Hà,01000003,2008-01-01,CHI@example.com,5,", "Line 4: Line 3 has the same number"),
      ("Hà,01000003,2030-01-01,ha@example.com,5,", "Line 4: A date of birth"),
      ("Me,01000003,2008-01-01,admin@example.com,10,", "Line 4: Another officer has to"),
    )
    expect office.send(Server.imports.save("{two_rows}\n{third}")) fails e
      and e.message.contains(refusal)
    expect office.send(Server.register.count()) == 0
  })
}

fn binhs_sheet(born: Str) -> Text {
  "Họ và tên,SBD,Ngày sinh,Email,Vật lý,Địa lý\nTrần Thị Bình,01000002,{born},binh@example.com,7.25,8"
}

test "the headings Vật lý and Địa lý are Physics and Geography" with scenarios {
  play(() => {
    expect signed_in("admin").send(Server.imports.save(binhs_sheet("1/1/1900"))) == 1
    expect joined("binh").send(Server.results.mine()).transcript?.marks
      == marks_of("physics 7.25 geography 8")
  })
}

test "a wrapped heading is imported" with scenarios {
  play(() => {
    sheet = binhs_sheet("4/5/2008").replace("Ngày sinh", "\"Ngày\nsinh\"")
    expect signed_in("admin").send(Server.imports.save(sheet)) == 1
    expect joined("binh").send(Server.results.mine()).transcript?.details.born.month == 5
  })
}

test "a date of birth before 1900 stops an import" with scenarios {
  play(() => {
    (office, sheet) = (signed_in("admin"), binhs_sheet(each("31/12/1899", "4/5/0008")))
    expect office.send(Server.imports.save(sheet)) fails e
      and e.message == "Nothing was imported. Line 2: A date of birth can't be before 1900."
    expect office.send(Server.register.count()) == 0
  })
}

test "a candidate can't import, or use the preview to look for others" with scenarios {
  play(() => {
    an = joined("an")
    expect an.send(Server.imports.save(two_rows)) fails e and e.kind is :forbidden
    expect an.send(Server.imports.preview(two_rows)) fails e and e.kind is :forbidden
  })
}

test "an officer sees a file's problem, mends it, and imports the rest" with scenarios, test_tabs {
  play(() => {
    office = signed_in("admin")
    _ = office.send(adding("Hà", "01000003"))
    tab = office.open_tab("/candidates")
    tab.click("Import")
    tab.add_file("marks.csv", "text/csv", "{two_rows}\nHà,01000003,2008-01-01,ha@example.com,5,")
    tab.drop_files(css(".drop-zone"), ["marks.csv"])
    expect tab.texts(css(".problems li")) == ["Line 4: Another candidate has that number."]

    tab.type("Rows, with their headings", two_rows)
    expect tab.texts(css(".mark-strip > span")) == ["Math 8.25", "Math 6.00", "Hist 9.50"]
    tab.click("Import 2 candidates")
    expect tab.texts(css(".row-link")) == ["Lê An", "Vũ Chi", "Hà"]
  })
}

test "rows that the preview hasn't shown yet aren't imported" with scenarios, test_tabs {
  play(() => {
    office = signed_in("admin")
    tab = office.open_tab("/candidates/import")
    tab.type("Rows, with their headings", two_rows)
    tab.set_network(:late_reply(1500ms), only: "/_calls/imports/preview")
    tab.paste("Rows, with their headings", "\nHà,01000003,2008-01-01,ha@example.com,5,")
    if tab.is_enabled("Import 2 candidates") { tab.click("Import 2 candidates") }
    wait(5s)
    expect office.send(Server.register.count()) == 0
    tab.click("Import 3 candidates")
    expect office.send(Server.register.count()) == 3
  })
}

// Pastes a row for each of these names, all with the same mark.
fn preview_of(names: [Str], mark: Str = "8") -> BrowserTab {
  rows =
    List.filled_by(names.size, i => "{names[i]},{i.zero_pad(8)},4/5/2008,c{i}@example.com,{mark}")
  tab = signed_in("admin").open_tab("/candidates/import")
  tab.paste("Rows, with their headings", "Name,Number,Born,Email,Math\n{rows.join("\n")}")
  tab
}

test "unlike a list, an import takes a quotation mark only in a quoted cell"
    with scenarios, test_tabs {
  play(() => {
    unclear = "This line can't be split into cells. Check its quotation marks."
    expect preview_of(["An", `"`, `"`]).texts(css(".problems li")) == ["Line 3: {unclear}"]
    expect preview_of([`Lê "Bin" An`]).texts(css(".problems li")) == ["Line 2: {unclear}"]
    quoted = preview_of([`"Lê ""Bin"" An"`])
    expect quoted.is_visible("Ready to import") and quoted.has_text(css("table"), `Lê "Bin" An`)
  })
}

test "every line that needs mending is counted, and the first ten are listed"
    with scenarios, test_tabs {
  play(() => {
    tab = preview_of(["An"; 12], mark: "11")
    expect tab.is_visible("12 lines need mending before anything is imported")
    problem = "Mathematics has to be 0 to 10, with at most two decimals."
    expect tab.texts(css(".problems li")) == List.filled_by(10, i => "Line {i + 2}: {problem}")
  })
}
