import calls { ExportCall }
import email { Email }
import random
import tasks
import test_tabs { BrowserTab, css }
import time
import server/scenarios { TestClient, anonymous, wait }
import ../share/marks { marks_of, typed_marks_of }
import ./account { joined, signed_in }
import ./cast { adding, details_of, regrading }
import ./imports
import ./main { play, play_with_memory }

test "a regrade keeps what each mark was, who changed it and why" with scenarios {
  play(() => {
    office = signed_in("admin")
    id = office.send(adding("An", "01000001", "math 8 physics 7"))
    _ = office.send(regrading(office, id, "math 8.25"))
    transcript = office.send(Server.register.record(id))
    expect transcript.marks == marks_of("math 8.25 physics 7")
    [only] = transcript.regrades else never
    expect only.changes == [history.MarkChange { subject: :math, was: 8, now: 8.25 }]
    expect only.officer == "Admin" and only.reason == "Appeal"
  })
}

test "a record needs a mark, and a regrade needs a change" with scenarios {
  play(() => {
    office = signed_in("admin")
    expect office.send(adding("An", "01000001", "")) fails e
      and e.message == "Enter a mark for at least one subject."
    id = office.send(adding("An", "01000001", "math 8"))
    expect office.send(regrading(office, id, "math 8,00")) fails e
      and e.message == "You haven't changed any mark."
  })
}

test "of three regrades made at once from the same screen, one is saved" with scenarios {
  play(() => {
    simulate(only: [], () => {
      office = signed_in("admin")
      id = office.send(adding("An", "01000001"))
      regrades = ["math 9", "math 7", "physics 5"].map(written => regrading(office, id, written))
      replies = tasks.map_index(3, i => office.post_call(regrades[i]))
      expect replies.count(reply => reply.status() == 200) == 1
      expect office.send(Server.register.record(id)).regrades.size == 1
    })
  })
}

test "of three corrections made at once, the one that's saved is the one entry" with scenarios {
  play(() => {
    simulate(only: [], () => {
      (office, was) = (signed_in("admin"), details_of("An", "01000001"))
      id = office.send(adding("An", "01000001"))
      replies = tasks.map_index(3, i => {
        office.post_call(Server.register.correct(id, Edit.of(was, details_of("An", "0200000{i}"))))
      })

      expect replies.count(reply => reply.status() == 200) == 1
      record = office.send(Server.register.record(id))
      expect record.corrections.map(it => (it.was, it.now)) == [(was, record.details)]
    })
  })
}

test "a number or an address can't be used twice, and nobody is born tomorrow" with scenarios {
  play(() => {
    office = signed_in("admin")
    _ = office.send(adding("An", "01000001"))
    expect office.send(adding("Bình", "01000001")) fails e
      and e.message == "Another candidate has that number."
    expect office.send(adding("An", "01000002")) fails e
      and e.message == "Another candidate has that email address."
    unborn = Details { ..details_of("Chi", "01000003"), born: time.Date.of(2027, 3, 2) else never }
    expect office.send(Server.register.add(NewRecord {
      details: unborn,
      sheet: typed_marks_of("math 5"),
    })) fails e and e.message == "A date of birth has to be in the past."
  })
}

test "the server refuses a date of birth before 1900, whatever a form lets by" with scenarios {
  play(() => {
    (office, was) = (signed_in("admin"), details_of("An", "01000001"))
    details = Details { ..was, born: time.Date.parse(each("1899-12-31", "0008-05-04")) else never }
    refusal = "A date of birth can't be before 1900."
    expect office.send(Server.register.add(NewRecord {
      details,
      sheet: typed_marks_of("math 5"),
    })) fails e and e.message == refusal

    id = office.send(adding("An", "01000001"))
    expect office.send(Server.register.correct(id, Edit.of(was, details))) fails e
      and e.message == refusal
  })
}

test "the register is closed to candidates and visitors" with scenarios {
  play(() => {
    (office, an) = (signed_in("admin"), joined("an"))
    id = office.send(adding("An", "01000001"))
    renaming = Edit.of(details_of("An", "01000001"), details_of("Lê An", "01000001"))
    expect an.send(Server.register.list(Query {})) fails e and e.kind is :forbidden
    expect an.send(Server.register.record(id)) fails e and e.kind is :forbidden
    expect an.send(adding("Chi", "01000002")) fails e and e.kind is :forbidden
    expect an.send(regrading(office, id, "math 10")) fails e and e.kind is :forbidden
    expect an.send(Server.register.correct(id, renaming)) fails e and e.kind is :forbidden
    expect anonymous().send(Server.register.list(Query {})) fails e and e.kind is :signed_out
  })
}

// ## Searching, sorting and paging

const sorts: List<Text> = ["", "number", "-number", "name", "-name", "-marks"]

// A request normally has 256 MiB, which is 224 bytes for each of 1,200,000 candidates. This gives
// it far less for each, so nothing that keeps even an id for every one of them can pass.
test "no search, order or page needs memory for the whole register" with scenarios {
  set_time_limit(5m)
  play_with_memory(256 << 10, () => {
    (office, size) = (signed_in("admin"), 8_000)
    for first in 0..size by 20 {
      rows = List.filled_by(
        20,
        i => "Lê An,{(first + i).zero_pad(8)},4/5/2008,c{first + i}@example.com,8",
      )
      _ = office.send(Server.imports.save("Name,Number,Born,Email,Math\n{rows.join("\n")}"))
    }

    for sort in sorts {
      for (search, page) in [("", 1), ("", size / 25), ("le", 1), ("an example", size)] {
        found = office.send(Server.register.list(Query { search, sort, page }))
        expect (found.total, found.rows.size) == (size, 25)
      }
    }
  })
}

// Each name, with its given name and all of it as they're searched and sorted.
const plain_names: List<(Text, Text, Text)> = [
  ("Lê Văn An", "an", "le van an"),
  ("LE VAN ÂN ", "an", "le van an"),
  ("Bùi An", "an", "bui an"),
  ("Anh", "anh", "anh"),
  ("An Đức", "duc", "an duc"),
  ("Vũ Yến", "yen", "vu yen"),
]

data PlainRow { id: Text, number: Text, given: Text, name: Text, email: Text }

test "the register agrees with a plain list, as names and numbers are corrected" (seed: u16)
    with scenarios {
  play(() => {
    office = signed_in("admin")
    var draw = random.new(seed), plain = List<PlainRow>()
    for step in 0..12 {
      (typed, given, name) = plain_names[draw.below(plain_names.size)]
      (number, email) = ((draw.below(9) * 100 + step).zero_pad(8), "c{step}@example.com")
      details = Details { ..details_of(typed, number), email: Email.read(email) else never }
      id = if plain.is_empty() or draw.below(4) > 0 {
        office.send(Server.register.add(NewRecord { details, sheet: typed_marks_of("math 5") }))
      } else {
        corrected = plain.remove(draw.below(plain.size)).id
        was = copy office.send(Server.register.record(corrected)).details
        _ = office.send(Server.register.correct(corrected, Edit.of(was, details)))
        corrected
      }

      plain.push(PlainRow { id, number, given, name, email })
      for sort in sorts {
        search = ["", "", "AN", "Đức", "văn  lê", "c1 an", "0001", "an0", "nobody"][draw.below(9)]
        query = Query { search, sort, page: draw.below(7) - 1, page_size: draw.below(5) }
        (found, expected) = (office.send(Server.register.list(query)), plain_page(plain, query))
        expect found.rows.map(row => copy row.id) == expected.rows
        expect (found.total, found.query) == (expected.total, expected.query)
      }
    }
  })
}

fn plain_page(plain: [PlainRow], query: Query) -> ServerPage<Text> {
  var found = plain.sorted_by(row => copy row.number).filter(row => {
    query.search_words().all(word => [row.name, row.number, row.email].any(it => it.contains(word)))
  })

  if query.sort.ends_with("name") { found.sort_by(row => (copy row.given, copy row.name)) }
  if query.sort.starts_with("-") { found.reverse() }
  query.page_of(found.map(row => copy row.id))
}

// ## Through the page

test "the register goes by number or given name, and is searched without accents"
    with scenarios, test_tabs {
  play(() => {
    office = signed_in("admin")
    tab = office.open_tab("/candidates")
    expect tab.is_visible("No candidates have been entered yet.")
    for (name, number) in [("Bùi Chi", "01000003"), ("Lê Đức", "01000001"), ("Vũ An", "01000002")] {
      _ = office.send(adding(name, number))
    }

    tab.reload()
    expect tab.texts(css(".row-link")) == ["Lê Đức", "Vũ An", "Bùi Chi"]
    tab.visit("/candidates?sort=name")
    expect tab.texts(css(".row-link")) == ["Vũ An", "Bùi Chi", "Lê Đức"]
    tab.visit("/candidates?search=bui")
    expect tab.texts(css(".row-link")) == ["Bùi Chi"]
  })
}

fn fill_in_details(tab: BrowserTab, number: Str) {
  tab.type("Full name", "Lê Văn An")
  tab.type("Candidate number", number)
  tab.type("Date of birth", "2008-05-14")
  tab.type("Email they sign in with", "An@example.com")
}

test "an officer enters a record, and is told of each mistake" with scenarios, test_tabs {
  play(() => {
    office = signed_in("admin")
    _ = office.send(adding("Chi", "01000009", "history 5"))
    tab = office.open_tab("/candidates")
    tab.click("Add a candidate")
    fill_in_details(tab, "123")
    tab.type("Mathematics", "8,255")
    tab.type("Physics", "0")
    tab.click("Save the record")
    expect tab.texts(css(".field-error"))
      == ["A candidate number has 8 digits.", "Enter 0 to 10, with at most two decimals."]

    tab.type("Candidate number", "01000009")
    tab.type("Mathematics", "8,25")
    tab.click("Save the record")
    expect tab.texts(css(".field-error")) == ["Another candidate has that number."]

    tab.type("Candidate number", "01000001")
    tab.click("Save the record")
    expect tab.is_visible("No. 01000001 · Born May 14, 2008 · an@example.com")
    expect tab.texts(css(".marks .figure")) == ["8.25", "0.00"]
    tab.click("Candidates")
    expect tab.texts(css(".mark-strip > span")) == ["Math 8.25", "Phys 0.00", "Hist 5.00"]
  })
}

test "a date of birth before 1900 can't be entered, or be a correction" with scenarios, test_tabs {
  play(() => {
    // Stet's date field catches the second by itself.
    (too_early, refusal) = each(
      ("1899-12-31", "A date of birth can't be before 1900."),
      ("0008-05-04", "Enter the year in full."),
    )

    tab = signed_in("admin").open_tab("/candidates/new")
    fill_in_details(tab, "01000001")
    tab.type("Mathematics", "8")
    tab.type("Date of birth", too_early)
    tab.click("Save the record")
    expect tab.texts(css(".field-error")) == [refusal]
    tab.type("Date of birth", "1900-01-01")
    tab.click("Save the record")

    tab.click("Correct details")
    tab.type("Date of birth", too_early)
    tab.click("Save the details")
    expect tab.texts(css(".field-error")) == [refusal]
    tab.click("Cancel")
    expect tab.is_visible("No. 01000001 · Born Jan 1, 1900 · an@example.com")
    expect tab.count(css(".correction")) == 0
  })
}

test "a regrade changes, adds and removes marks, once, though its reply is lost"
    with scenarios, test_tabs {
  play(() => {
    office = signed_in("admin")
    tab = office.open_tab("/candidates/{office.send(adding("An", "01000001", "math 8 physics 7"))}")
    tab.click("Regrade")
    tab.type("Mathematics", "8.5")
    tab.type("Physics", "")
    tab.type("Chemistry", "7")
    tab.click("Save the regrade")
    expect tab.is_visible("Give a reason, in up to 300 characters.")
    tab.type("Reason, which the candidate will see", "Wrong column")
    tab.set_network(:lost_reply(1))
    tab.click("Save the regrade")
    wait(45s)
    expect tab.texts(css(".marks .figure")) == ["8.50", "7.00"]
    expect tab.texts(css(".regrade > *")) == [
      "Mathematics: 8.00 → 8.50", "Physics: 7.00 → no mark", "Chemistry: no mark → 7.00",
      "Wrong column", "Admin, Mar 1, 2027",
    ]
    tab.click("Candidates")
    expect tab.texts(css("td .badge")) == ["1"]
  })
}

test "an officer's regrade doesn't undo one that was saved meanwhile" with scenarios, test_tabs {
  play(() => {
    office = signed_in("admin")
    id = office.send(adding("An", "01000001", "math 8 physics 7"))
    tab = office.open_tab("/candidates/{id}")
    tab.click("Regrade")
    tab.type("Mathematics", "9")
    tab.type("Reason, which the candidate will see", "Appeal")
    _ = office.send(regrading(office, id, "physics 6"))
    wait(2s)
    tab.click("Save the regrade")
    expect tab.value("Physics") == "6.00"
    tab.click("Save the regrade")
    expect tab.texts(css(".change")) == ["Mathematics: 8.00 → 9.00", "Physics: 7.00 → 6.00"]
  })
}

test "an officer corrects a name, which isn't a regrade" with scenarios, test_tabs {
  play(() => {
    office = signed_in("admin")
    tab = office.open_tab("/candidates/{office.send(adding("Le An", "01000001"))}")
    tab.click("Correct details")
    tab.type("Full name", "Lê An")
    tab.click("Save the details")
    expect tab.texts(css("h1")) == ["Lê An"] and tab.is_visible("No mark has been regraded.")
    expect tab.texts(css(".correction > *"))
      == ["Name: Le An → Lê An", "Admin, Mar 1, 2027, 9:00 AM"]
  })
}

test "details that are corrected together are one entry, though its reply is lost"
    with scenarios, test_tabs {
  play(() => {
    office = signed_in("admin")
    tab = office.open_tab("/candidates/{office.send(adding("Anh", "01000001"))}")
    tab.click("Correct details")
    fill_in_details(tab, "01000009")
    tab.type("Date of birth", "2008-04-05")
    tab.set_network(:lost_reply(1))
    tab.click("Save the details")
    wait(45s)
    expect tab.texts(css(".correction > *")) == [
      "Name: Anh → Lê Văn An",
      "Candidate number: 01000001 → 01000009",
      "Date of birth: May 14, 2008 → Apr 5, 2008",
      "Email address: anh@example.com → an@example.com",
      "Admin, Mar 1, 2027, 9:00 AM",
    ]
  })
}
