import calls { Edit }
import test_tabs { css }
import server/scenarios { becomes_true, kill, start, wait }
import ./account { joined, signed_in }
import ./cast { Cast, adding, details_of, regrading }
import ./main { play }
import ./people { invited }
import ./register

test "a candidate sees their own marks as they're entered and regraded" with scenarios, test_tabs {
  play(() => {
    (office, tab) = (signed_in("admin"), joined("An").open_tab("/"))
    _ = office.send(adding("Chi", "01000002", "history 9"))
    expect tab.is_visible("They'll appear once the office has entered them for an@example.com.")

    id = office.send(adding("Lê Văn An", "01000001", "physics 10 math 8.4"))
    expect becomes_true(5s, () => tab.texts(css(".marks .figure")) == ["8.40", "10.00"])
    expect tab.texts(css(".marks small")) == ["Toán", "Vật lí"]

    _ = office.send(regrading(office, id, "math 8.6"))
    _ = office.send(regrading(office, id, "math 7.5"))
    expect becomes_true(5s, () => tab.texts(css(".marks .figure")) == ["7.50", "10.00"])
    expect tab.texts(css(".change")) == ["Mathematics: 8.60 → 7.50", "Mathematics: 8.40 → 8.60"]
    expect (tab.attribute(css("li:first-child .bar > span"), "style") else "").contains("75%")
  })
}

test "a record goes with its address, when that's corrected" with scenarios {
  play(() => {
    (office, an, (anh, _)) = (signed_in("admin"), joined("an"), invited("anh"))
    id = office.send(adding("An", "01000001"))
    correction = Edit.of(details_of("An", "01000001"), details_of("Anh", "01000001"))
    _ = office.send(Server.register.correct(id, correction))
    expect an.send(Server.results.mine()).transcript is none
    expect anh.send(Server.results.mine()).transcript?.details.number == "01000001"
  })
}

test "a record that's handed away and back shows both corrections, even after a restart"
    with scenarios, test_tabs {
  play(() => {
    (cast, (hoa, _)) = (Cast(), invited("hoa", :officer))
    cast.hand_to("second")
    wait(2h)
    Cast { ..cast, office: hoa }.hand_to("an")
    cast.hand_to("an")  // This saves the details unchanged.
    if each(false, true) {
      kill()
      start([])
    }

    for tab in [cast.an.open_tab("/"), cast.office.open_tab("/candidates/{cast.record}")] {
      expect tab.texts(css(".correction > *")) == [
        "Email address: second@example.com → an@example.com",
        "hoa, Mar 1, 2027, 11:00 AM",
        "Email address: an@example.com → second@example.com",
        "Admin, Mar 1, 2027, 9:00 AM",
      ]
      expect tab.is_visible("No mark has been regraded.")
    }
  })
}

test "an officer can't enter, regrade, give away or take a record of their own" with scenarios {
  play(() => {
    (office, (hoa, _)) = (signed_in("admin"), invited("hoa", :officer))
    refusal = "Another officer has to look after your own record."
    expect hoa.send(adding("Hoa", "01000001")) fails e and e.message == refusal

    id = office.send(adding("An", "01000001"))
    (ans, hoas) = (details_of("An", "01000001"), details_of("Hoa", "01000001"))
    expect hoa.send(Server.register.correct(id, Edit.of(ans, hoas))) fails e
      and e.message == refusal
    _ = office.send(Server.register.correct(id, Edit.of(ans, hoas)))
    expect hoa.send(Server.register.correct(id, Edit.of(hoas, ans))) fails e
      and e.message == refusal
    expect hoa.send(regrading(hoa, id, "math 10")) fails e and e.message == refusal
  })
}

test "an officer starts at the register, which a candidate can't open" with scenarios, test_tabs {
  play(() => {
    expect signed_in("admin").open_tab("/").address() == "/candidates"
    tab = joined("an").open_tab(each("/candidates", "/candidates/new"))
    expect tab.is_visible("Go to the first page") and not tab.is_visible("Candidates")
  })
}
