import email { Email }
import test_tabs { css }
import time
import server/scenarios { anonymous }
import ./account { joined, signed_in }
import ./main { play }

// The address is made from the given name, so "Lê Văn An" belongs to `joined("an")`.
pub fn details_of(name: Str, number: Str) -> Details {
  email = Email.read("{name_order(name).0}@example.com") else never
  Details { name, number, born: time.Date.of(2008, 5, 14) else never, email }
}

test "a number or an address can't be used twice, and nobody is born tomorrow" with scenarios {
  play(() => {
    office = signed_in("admin")
    _ = office.send(Server.register.add(details_of("An", "01000001")))
    expect office.send(Server.register.add(details_of("Bình", "01000001"))) fails e
      and e.message == "Another candidate has that number."
    expect office.send(Server.register.add(details_of("An", "01000002"))) fails e
      and e.message == "Another candidate has that email address."
    unborn = Details { ..details_of("Chi", "01000003"), born: time.Date.of(2027, 3, 2) else never }
    expect office.send(Server.register.add(unborn)) fails e
      and e.message == "A date of birth has to be in the past."
  })
}

test "the register is closed to candidates and visitors" with scenarios {
  play(() => {
    expect joined("an").send(Server.register.list(Query {})) fails e and e.kind is :forbidden
    expect anonymous().send(Server.register.list(Query {})) fails e and e.kind is :signed_out
  })
}

// ## Through the page

test "the register goes by number or given name, and is searched without accents"
    with scenarios, test_tabs {
  play(() => {
    office = signed_in("admin")
    tab = office.open_tab("/candidates")
    expect tab.is_visible("No candidates have been entered yet.")
    for (name, number) in [("Bùi Chi", "01000003"), ("Lê Đức", "01000001"), ("Vũ An", "01000002")] {
      _ = office.send(Server.register.add(details_of(name, number)))
    }

    tab.reload()
    expect tab.texts(css(".row-link")) == ["Lê Đức", "Vũ An", "Bùi Chi"]
    tab.visit("/candidates?sort=name")
    expect tab.texts(css(".row-link")) == ["Vũ An", "Bùi Chi", "Lê Đức"]
    tab.visit("/candidates?search=bui")
    expect tab.texts(css(".row-link")) == ["Bùi Chi"]
  })
}
