import calls { ExportCall }
import email { Email }
import tasks
import test_tabs { css }
import time
import server/scenarios { TestClient, anonymous }
import ../share/marks { marks_of, sheet_of }
import ./account { joined, signed_in }
import ./main { play }

// The address is made from the given name, so "Lê Văn An" belongs to `joined("an")`.
pub fn details_of(name: Str, number: Str) -> Details {
  email = Email.read("{name_order(name).0}@example.com") else never
  Details { name, number, born: time.Date.of(2008, 5, 14) else never, email }
}

pub const usual_marks = "math 8.4 literature 6.75 physics 7.85 chemistry 7.75"

pub fn adding(name: Str, number: Str, written: Str = usual_marks) -> ExportCall<Text> {
  Server.register.add(details_of(name, number), sheet_of(written))
}

// The call that changes the written marks, and leaves the rest as they are now.
pub fn regrading(office: TestClient, id: Str, written: Str) -> ExportCall<Sheet> {
  current = copy office.send(Server.register.record(id)).marks
  var changed = copy current
  for subject, mark in marks_of(written) { changed[subject] = mark }
  Server.register.regrade(id, Edit.of(marks.to_sheet(current), marks.to_sheet(changed)), "Appeal")
}

test "a regrade keeps what each mark was, who changed it and why" with scenarios {
  play(() => {
    office = signed_in("admin")
    id = office.send(adding("An", "01000001", "math 8 physics 7"))
    _ = office.send(regrading(office, id, "math 8.25"))
    transcript = office.send(Server.register.record(id))
    expect transcript.marks == marks_of("math 8.25 physics 7")
    [only] = transcript.regrades else never
    expect only.changes == [history.MarkChange { subject: :math, was: 8, now: 8.25 }]
    expect only.officer == "Admin" and only.reason == "Appeal"
  })
}

test "a record needs a mark, and a regrade needs a change" with scenarios {
  play(() => {
    office = signed_in("admin")
    expect office.send(adding("An", "01000001", "")) fails e
      and e.message == "Enter a mark for at least one subject."
    id = office.send(adding("An", "01000001", "math 8"))
    expect office.send(regrading(office, id, "math 8,00")) fails e
      and e.message == "You haven't changed any mark."
  })
}

test "of three regrades made at once from the same screen, one is saved" with scenarios {
  play(() => {
    simulate(only: [], () => {
      office = signed_in("admin")
      id = office.send(adding("An", "01000001"))
      regrades = ["math 9", "math 7", "physics 5"].map(written => regrading(office, id, written))
      replies = tasks.map_index(3, i => office.post_call(regrades[i]))
      expect replies.count(reply => reply.status() == 200) == 1
      expect office.send(Server.register.record(id)).regrades.size == 1
    })
  })
}

test "a number or an address can't be used twice, and nobody is born tomorrow" with scenarios {
  play(() => {
    office = signed_in("admin")
    _ = office.send(adding("An", "01000001"))
    expect office.send(adding("Bình", "01000001")) fails e
      and e.message == "Another candidate has that number."
    expect office.send(adding("An", "01000002")) fails e
      and e.message == "Another candidate has that email address."
    unborn = Details { ..details_of("Chi", "01000003"), born: time.Date.of(2027, 3, 2) else never }
    expect office.send(Server.register.add(unborn, sheet_of("math 5"))) fails e
      and e.message == "A date of birth has to be in the past."
  })
}

test "the register is closed to candidates and visitors" with scenarios {
  play(() => {
    (office, an) = (signed_in("admin"), joined("an"))
    id = office.send(adding("An", "01000001"))
    renaming = Edit.of(details_of("An", "01000001"), details_of("Lê An", "01000001"))
    expect an.send(Server.register.list(Query {})) fails e and e.kind is :forbidden
    expect an.send(Server.register.record(id)) fails e and e.kind is :forbidden
    expect an.send(adding("Chi", "01000002")) fails e and e.kind is :forbidden
    expect an.send(regrading(office, id, "math 10")) fails e and e.kind is :forbidden
    expect an.send(Server.register.correct(id, renaming)) fails e and e.kind is :forbidden
    expect anonymous().send(Server.register.list(Query {})) fails e and e.kind is :signed_out
  })
}

// ## Through the page

test "the register goes by number or given name, and is searched without accents"
    with scenarios, test_tabs {
  play(() => {
    office = signed_in("admin")
    tab = office.open_tab("/candidates")
    expect tab.is_visible("No candidates have been entered yet.")
    for (name, number) in [("Bùi Chi", "01000003"), ("Lê Đức", "01000001"), ("Vũ An", "01000002")] {
      _ = office.send(adding(name, number))
    }

    tab.reload()
    expect tab.texts(css(".row-link")) == ["Lê Đức", "Vũ An", "Bùi Chi"]
    tab.visit("/candidates?sort=name")
    expect tab.texts(css(".row-link")) == ["Vũ An", "Bùi Chi", "Lê Đức"]
    tab.visit("/candidates?search=bui")
    expect tab.texts(css(".row-link")) == ["Bùi Chi"]
  })
}
