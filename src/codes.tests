import calls { Edit, ExportCall }
import test_tabs { BrowserTab, css }
import time
import server/scenarios { TestClient, anonymous, becomes_true, kill, start, wait }
import ../share/details { Details }
import ../share/marks { typed_marks_of }
import ../share/question { Question, at_least, marks_in, sciences, total_in }
import ../share/samples { usual_marks }
import ../share/terms { Detail }
import ./account { joined, signed_in }
import ./cast {
  Cast, adding, begin_code, codes_of, details_of, look_up, reply_to, runs_off, share, terms_for,
}
import ./main { play }
import ./people { id_of, invited }
import ./register

fn march(day: Int) -> time.Date { time.Date.of(2027, 3, day) else never }

test "a threshold's reply has the verdict, and no mark, total or other detail" with scenarios {
  play(() => {
    code = share(Cast().an, terms_for(at_least(23.5, sciences)))
    expect reply_to(code.text)
      == [
        `{"recipient":"Đại học Huế","name":"Lê Văn An",`,
        `"question":{"subjects":["math","physics","chemistry"],"extent":{"threshold":23.50}},`,
        `"answer":{"reaches":true},"is_changed":false,"corrected":[],"made_on":"2027-03-01"}`,
      ].join("")
  })
}

test "each code gives the current answer, flagged only if that has changed" with scenarios {
  play(() => {
    cast = Cast()
    cast.regrade("literature 7")  // This comes before the codes, so it flags none of them.
    questions = [
      marks_in([:literature]),
      total_in(sciences),
      at_least(24, sciences),
      at_least(20, sciences),
    ]
    codes = questions.map(question => share(cast.an, terms_for(question)))
    expect look_up(codes[2])?.answer == :reaches(true)

    cast.regrade("math 8.39")
    expect codes.map(code => look_up(code)?.answer)
      == [:marks([7]), :total(23.99), :reaches(false), :reaches(true)]
    expect codes.map(code => look_up(code)?.is_changed) == [false, true, true, false]
  })
}

test "a withdrawn code is answered as an unknown one is, even after a restart" with scenarios {
  play(() => {
    cast = Cast()
    (code, kept) =
      (share(cast.an, terms_for(total_in(sciences))), share(cast.an, terms_for(total_in(sciences))))
    cast.regrade("math 9")
    cast.an.send(Server.codes.withdraw(code.id))
    cast.an.send(Server.codes.withdraw(code.id))
    kill()
    start([])
    expect reply_to(code.text) == reply_to("0000-0000-0000-0000")
    expect look_up(kept)?.answer == :total(24.60)
  })
}

test "a code works until the end of its last day in Vietnam" with scenarios {
  play(() => {
    (cast, terms) = (Cast(), Terms { ..terms_for(total_in(sciences)), last_day: march(1) })
    code = share(cast.an, terms)
    wait(7h + 58m)  // A scene starts at 16:00 there.
    expect look_up(code) is not none
    wait(2m)
    expect reply_to(code.text) == reply_to("")
    expect cast.an.send(Server.codes.one(code.id)).status is :expired
    expect share(cast.an, terms) fails e and e.message == "That last day has already passed."
  })
}

test "a code that couldn't be answered isn't made" with scenarios {
  play(() => {
    cast = Cast()
    expect share(cast.an, terms_for(marks_in([:math, :history]))) fails e
      and e.message == "You have no mark in History."
    expect share(cast.an, terms_for(at_least(31, sciences))) fails e
      and e.message == "Enter a threshold from 0.01 to 30.00."
    expect share(cast.office, terms_for(total_in(sciences))) fails e
      and e.message == "You can share your marks once the office has entered them."
  })
}

test "a caller can't count their best subject twice" with scenarios {
  play(() => {
    an = Cast().an
    body = `{"terms":{"recipient":"X","question":{"subjects":["math","SECOND"],"extent":"total"},"details":[],"last_day":null},"accepted":[]}`
    send = an.with_header("idempotency-key", "k1")
    expect send.post("/_calls/codes/make", body.replace("SECOND", "math")).contains("each once")
    expect send.post("/_calls/codes/make", body.replace("SECOND", "physics")).status() == 200
  })
}

test "nobody else can open or withdraw a code, and its id isn't a code" with scenarios {
  play(() => {
    cast = Cast()
    code = share(cast.an, terms_for(total_in(sciences)))
    _ = cast.office.send(adding("Chi", "01000002"))
    for other in [joined("chi"), joined("stranger"), cast.office] {
      expect codes_of(other).is_empty()
      expect other.send(Server.codes.one(code.id)) fails e and e.kind is :not_found
      expect other.send(Server.codes.withdraw(code.id)) fails e and e.kind is :not_found
    }

    expect anonymous().send(Server.codes.withdraw(code.id)) fails e and e.kind is :signed_out
    expect look_up(code) is not none and reply_to(code.id) == reply_to("")
  })
}

test "a record's codes outlast a new name, but not a new address" with scenarios {
  play(() => {
    cast = Cast()
    code = share(cast.an, terms_for(total_in(sciences)))
    names = ["Lê Văn An", "Lê Vân An", "Lê Vân Anh"].map(name => details_of(name, "01000001"))
    _ = cast.office.send(Server.register.correct(cast.record, Edit.of(names[0], names[1])))
    expect look_up(code)?.name == "Lê Vân An" and look_up(code)?.is_changed == false
    _ = cast.office.send(Server.register.correct(cast.record, Edit.of(names[1], names[2])))
    expect look_up(code) is none
  })
}

test "a record's codes don't go with it to another account" with scenarios {
  play(() => {
    (cast, chi, terms) = (Cast(), joined("chi"), terms_for(at_least(20, sciences)))
    ans = share(cast.an, terms)
    cast.hand_to("chi")
    for account in [cast.an, chi] {
      expect codes_of(account).is_empty()
      expect account.send(Server.codes.one(ans.id)) fails e and e.kind is :not_found
      expect account.send(Server.codes.withdraw(ans.id)) fails e and e.kind is :not_found
    }

    chis = share(chi, terms)
    cast.hand_to("an")
    expect codes_of(cast.an) == [OwnCode { ..ans, status: :withdrawn }]
    expect look_up(ans) is none and look_up(chis) is none
  })
}

test "disabling an account withdraws its codes for good, and nobody else's" with scenarios {
  play(() => {
    (cast, (chi, chi_id), terms) = (Cast(), invited("chi"), terms_for(total_in(sciences)))
    _ = cast.office.send(adding("Chi", "01000002"))
    (ans, chis) = (share(cast.an, terms), share(chi, terms))
    for is_disabled in [true, false] {
      cast.office.send(Server.people.set_disabled(chi_id, is_disabled))
      expect look_up(chis) is none and look_up(ans) is not none
    }
  })
}

test "disabling withdraws the codes of someone who joined, or of the first admin" with scenarios {
  play(() => {
    (name, (hoa, _)) = (each("an", "admin"), invited("hoa", :admin))
    _ = hoa.send(adding(name, "01000001"))
    holder = if name == "an" { joined(name) } else { signed_in(name) }
    code = share(holder, terms_for(total_in(sciences)))
    hoa.send(Server.people.set_disabled(id_of(hoa, name), true))
    expect look_up(code) is none
  })
}

test "a code is made once, even if the server crashes or its disk fails" with scenarios {
  play(() => {
    an = Cast().an
    same_call = an.with_header("idempotency-key", "first-code")
    making = Server.codes.make(terms_for(total_in(sciences)), [])
    _ = simulate(() => same_call.post_call(making))
    _ = same_call.send(making)
    expect codes_of(an).size == 1
  })
}

test "a candidate can make 200 codes and no more, which the next holder can't tell" with scenarios {
  play(() => {
    (cast, making) = (Cast(), Server.codes.make(terms_for(total_in(sciences)), []))
    for _ in 0..200 { _ = cast.an.send(making) }
    expect cast.an.send(making) fails e and e.message.contains("You've made 200 codes")
    cast.hand_to("chi")
    expect share(joined("chi"), terms_for(at_least(20, sciences))).status is :active
  })
}

// ## Through the page

test "a candidate sees what each recipient is told, and which codes still work"
    with scenarios, test_tabs {
  play(() => {
    cast = Cast()
    tab = cast.an.open_tab("/codes")
    expect tab.is_visible("You haven't shared anything")
    tab.hide()
    _ = share(cast.an, terms_for(marks_in([:literature, :physics]), "FPT"))
    _ = share(cast.an, terms_for(total_in(sciences), "FPT"))
    _ = share(cast.an, Terms {
      ..terms_for(marks_in([:math, :literature]), "hue"),
      last_day: march(1),
    })

    _ = share(cast.an, terms_for(at_least(24, sciences), "Viettel"))
    _ = share(cast.an, terms_for(at_least(5, [:math]), "Viettel"))
    cast.an.send(Server.codes.withdraw(share(cast.an, terms_for(total_in(sciences), "Huế")).id))
    cast.regrade("chemistry 7")
    wait(9h)

    later = cast.an.open_tab("/codes")
    expect later.texts(css("section h2")) == ["Huế", "Viettel", "FPT"]
    expect later.texts(css(".summary")) == [
      "Total of Mathematics + Physics + Chemistry",
      "Marks in Mathematics and Literature",
      "Mathematics reaches 5.00",
      "Mathematics + Physics + Chemistry doesn't reach 24.00",
      "Mathematics + Physics + Chemistry = 23.25",
      "Literature 6.75, Physics 7.85",
    ]
    expect later.texts(css(".badge")) == [
      "Withdrawn",
      "Expired",
      "Active",
      "Changed by a regrade",
      "Active",
      "Changed by a regrade",
      "Active",
      "Active",
    ]
    expect later.count(css("li button")) == 4
  })
}

test "a candidate copies a code's link, and later withdraws it" with scenarios, test_tabs {
  play(() => {
    an = Cast().an
    code = share(an, terms_for(at_least(16, [:math, :physics])))
    tab = an.open_tab("/codes")
    tab.click(code.text)
    tab.click("Copy the code")
    expect tab.copied() == code.text
    tab.click("Copy a link")
    expect (tab.copied() else "").ends_with("/check#{code.text}")

    tab.click("Withdraw {code.text}")
    tab.click("Cancel")
    expect look_up(code) is not none
    tab.click("Withdraw {code.text}")
    tab.click("Withdraw it")
    expect look_up(code) is none
    expect tab.is_visible("This code shows nothing") and not tab.is_visible("Copy the code")
    tab.click("My codes")
    expect tab.texts(css(".summary")) == ["Whether Mathematics + Physics reaches 16.00"]
  })
}

test "a withdrawn code is still listed as withdrawn after its last day" with scenarios, test_tabs {
  play(() => {
    an = Cast().an
    code = share(an, Terms { ..terms_for(marks_in([:math])), last_day: march(1) })
    an.send(Server.codes.withdraw(code.id))
    wait(24h)
    tab = an.open_tab("/codes")
    expect tab.texts(css(".summary, .badge")) == ["Marks in Mathematics", "Withdrawn"]
    expect tab.count(css("li button")) == 0
  })
}

// Returns the codes for Chemistry and for the total.
fn give_marks_and_total(an: TestClient, last_day: time.Date? = none) -> (OwnCode, OwnCode) {
  _ = share(an, terms_for(marks_in([:math, :physics]), "Viettel"))
  chemistry = share(an, Terms { ..terms_for(marks_in([:chemistry]), "Viettel"), last_day })
  (chemistry, share(an, terms_for(total_in(sciences), "Viettel")))
}

// Each recipient's name, followed by any notice.
fn notices(tab: BrowserTab) -> List<Text> { tab.texts(css("section > h2, section > .given-away")) }

const chemistry_notice =
  "They can work out your mark in Chemistry from their active codes, though none of those shows it."

const chemistry_left = "They could still work out your mark in Chemistry from their other codes."

test "a candidate is told of a mark that a withdrawal leaves given away" with scenarios, test_tabs {
  play(() => {
    an = Cast().an
    (chemistry, total) = give_marks_and_total(an)
    tab = an.open_tab("/codes")
    expect notices(tab) == ["Viettel"]
    tab.click("Withdraw {total.text}")
    expect tab.is_visible("Withdraw it") and not tab.has_text(css("dialog"), "work out")
    tab.click("Cancel")

    if each(false, true) { tab.click(chemistry.text) }  // The code's own page asks in the same way.
    tab.click("Withdraw {chemistry.text}")
    expect tab.has_text(css("dialog"), chemistry_left)
    tab.click("Withdraw it")
    expect look_up(chemistry) is none
    tab.click("My codes")
    expect notices(tab) == ["Viettel", chemistry_notice]

    tab.click("Withdraw {total.text}")
    tab.click("Withdraw it")
    expect notices(tab) == ["Viettel"]
  })
}

test "an expiry brings a notice, whatever another recipient is shown" with scenarios, test_tabs {
  play(() => {
    an = Cast().an
    _ = give_marks_and_total(an, last_day: march(1))
    _ = share(an, terms_for(marks_in([:chemistry]), "FPT"))
    wait(7h + 58m)
    tab = an.open_tab("/codes")
    expect notices(tab) == ["FPT", "Viettel"]
    wait(2m + 5s)
    expect notices(tab) == ["FPT", "Viettel", chemistry_notice]
  })
}

test "a regrade brings a notice, and a narrow range doesn't" with scenarios, test_tabs {
  play(() => {
    cast = Cast()
    _ = share(cast.an, terms_for(total_in([:math, :physics]), "Viettel"))
    _ = share(cast.an, terms_for(at_least(7.75, [:chemistry]), "FPT"))
    _ = share(cast.an, terms_for(at_least(7.77, [:chemistry]), "FPT"))
    tab = cast.an.open_tab("/codes")
    expect notices(tab) == ["FPT", "Viettel"]
    cast.regrade("math 10 physics 10")
    wait(5s)
    expect notices(tab) == [
      "FPT",
      "Viettel",
      "They can work out your marks in Mathematics and Physics from their active codes, though none of those shows them.",
    ]
  })
}

test "an accepted warning brings a notice, which nobody else gets" with scenarios {
  play(() => {
    (cast, chi, listing) = (Cast(), joined("chi"), Server.codes.by_recipient())
    _ = share(cast.an, terms_for(marks_in([:math, :physics])))
    total = Server.codes.make(terms_for(total_in(sciences)), sciences)
    _ = cast.an.send(total)
    expect cast.an.send(listing).map(it => it.given_away) == [[:chemistry]]
    expect cast.office.send(listing) == [] and chi.send(listing) == []

    cast.hand_to("chi")
    _ = chi.send(total)
    expect chi.send(listing).map(it => it.given_away) == [[]] and cast.an.send(listing) == []
  })
}

test "an open dialog follows a regrade that changes what a withdrawal would leave"
    with scenarios, test_tabs {
  play(() => {
    cast = Cast()
    code = share(cast.an, terms_for(marks_in([:chemistry])))
    _ = share(cast.an, terms_for(at_least(10, [:chemistry])))
    tab = cast.an.open_tab("/codes")
    tab.click("Withdraw {code.text}")
    expect not tab.is_visible(chemistry_left)
    cast.regrade("chemistry 10")
    expect becomes_true(5s, () => tab.is_visible(chemistry_left))
  })
}

test "the preview is what the recipient gets, and a lost reply makes one code"
    with scenarios, test_tabs {
  play(() => {
    cast = Cast()
    cast.regrade("math 1")  // Regrades that came before a code don't flag its preview.
    cast.regrade("math 8.4")
    for number in ["01000009", "01000001"] {  // Nor do corrections.
      cast.correct(details => { details.number = number })
    }

    an = cast.an
    tab = begin_code(an, "Viettel", "Yes or no")
    tab.click("Physics")
    tab.type("Threshold", "16,16")
    expect tab.texts(css(".answer p")) == ["Doesn't reach 16.16", "Mathematics + Chemistry"]
    tab.type("Threshold", "16,15")
    tab.click("Name")
    tab.click("Candidate no.")
    tab.type("Last day it works (optional)", "2027-03-09")
    expect tab.is_visible("Reaches 16.15")
    expect tab.texts(css(".identity > *")) == ["Candidate no. 01000001"]
    preview = tab.texts(css(".statement"))

    tab.set_network(:lost_reply(1), only: "/_calls/codes/make")
    tab.click("Make the code")
    wait(45s)
    [code] = codes_of(an) else never
    expect tab.is_visible(code.text) and code.statement.last_day == march(9)
    expect anonymous().open_tab("/check#{code.text}").texts(css(".statement")) == preview
  })
}

test "the form says what's missing or wrong" with scenarios, test_tabs {
  play(() => {
    an = Cast().an
    tab = begin_code(an, " ", "Yes or no")
    expect tab.texts(css("fieldset button")) == ["A00", "C01"]
    expect tab.is_visible("Say who it's for, in up to 120 characters.")
    tab.type("Who is it for?", "Viettel")
    tab.type("Threshold", "23.999")
    expect tab.is_visible("Enter the threshold, with at most two decimals.")
    tab.type("Threshold", "31")
    expect tab.is_visible("Enter a threshold from 0.01 to 30.00.")
    tab.click("Marks")
    expect tab.texts(css(".answer .figure")) == ["8.40", "7.85", "7.75"]
    tab.type("Last day it works (optional)", "2027-02-28")
    expect tab.is_visible("That last day has already passed.")
    tab.click("Make the code")
    expect codes_of(an).is_empty()
  })
}

test "an open form follows a regrade that removes a chosen subject" with scenarios, test_tabs {
  play(() => {
    cast = Cast()
    tab = begin_code(cast.an, "Viettel", "A total")
    removal = Edit.of(typed_marks_of(usual_marks), typed_marks_of("math 8.4 physics 7"))
    _ = cast.office.send(Server.register.regrade(cast.record, removal, "Entered by mistake"))
    wait(5s)
    expect tab.texts(css(".answer p")) == ["15.40 out of 20", "Mathematics + Physics"]
  })
}

test "a code for marks isn't made beside the preview of a yes or no" with scenarios, test_tabs {
  play(() => {
    an = Cast().an
    tab = begin_code(an, "Viettel", "Yes or no")
    tab.type("Threshold", "20")
    tab.set_network(:late_reply(1500ms), only: "/_calls/codes/preview")
    tab.click("Marks")
    expect tab.is_visible("Reaches 20.00")
    tab.press_in("Last day it works (optional)", "enter")
    wait(5s)
    expect codes_of(an).is_empty()
    tab.click("Make the code")
    expect codes_of(an).size == 1
  })
}

test "however slow the preview, the recipient gets what it showed at the press"
    with scenarios, test_tabs {
  set_time_limit(5m)
  play(() => {
    an = Cast().an
    _ = share(an, terms_for(marks_in([:math, :physics]), "Viettel"))
    tab = an.open_tab("/codes/new")
    tab.type("Who is it for?", "Viettel")
    tab.type("Threshold", "15")
    tab.press_in("A00", "space")
    tab.press_in(each("A total", "Marks", "Yes or no"), "space")
    tab.set_network(:late_reply(1900ms), only: "/_calls/codes/preview", optional: true)
    tab.press_in(each("A total", "Marks", "C01", "Chemistry", "Date of birth"), "space")

    // She presses as soon as she can.
    expect becomes_true(5s, () => tab.count(css("button.primary:enabled")) == 1)
    preview = tab.texts(css(".statement"))
    if tab.count(css(".exposure")) > 0 { tab.press_in("I understand. Share it anyway.", "space") }
    tab.press_in("Make the code", "enter")
    wait(5s)
    expect codes_of(an).size == 2
    recipient = anonymous().open_tab("/check#{codes_of(an)[0].text}")
    expect recipient.texts(css(".statement")) == preview
  })
}

test "a long unbroken recipient's name can be read on a phone" with scenarios, test_tabs {
  play(() => {
    (an, name) = (Cast().an, "TruongDaiHocKhoaHocXaHoiVaNhanVanDaiHocQuocGiaThanhPhoHoChiMinh")
    code = share(an, terms_for(total_in(sciences), name))
    tab = an.open_tab("/codes")
    tab.resize(390, 800)
    expect tab.has_text(css("section > h2"), name) and not runs_off(tab)
    tab.click(code.text)
    expect tab.has_text(css("h1"), name) and not runs_off(tab)
    tab.click("Withdraw {code.text}")
    expect tab.has_text(css("dialog"), name) and not runs_off(tab)
    tab.visit("/check#{code.text}")
    expect tab.has_text(css(".statement"), name) and not runs_off(tab)
  })
}

test "nothing that anyone can type runs off a candidate's or a recipient's phone"
    with scenarios, test_tabs {
  set_time_limit(5m)
  play(() => {
    (cast, recipient, officer) = (Cast(), "W".repeat(120), invited("w".repeat(60), :officer).0)
    change = Edit.of(typed_marks_of(usual_marks), typed_marks_of("math 9 physics 7"))
    _ = officer.send(Server.register.regrade(cast.record, change, "W".repeat(300)))
    for name in ["w".repeat(64), "an"] { Cast { ..cast, office: officer }.hand_to(name) }
    code = share(cast.an, Terms {
      ..terms_for(at_least(5, [:math]), recipient),
      details: Set.of(Detail.all),
    })

    // The code gets every flag too.
    cast.regrade("math 4")
    cast.correct(details => {
      details = Details {
        ..details,
        name: "W".repeat(100),
        number: "01000009",
        born: time.Date.of(2008, 4, 5) else never,
      }
    })

    tab = cast.an.open_tab("/")
    tab.resize(390, 800)
    var too_wide = List<Text>()
    for address in ["/", "/check#{code.text}", "/codes", "/codes/{code.id}"] {
      tab.visit(address)
      if runs_off(tab) { too_wide.push(tab.title().first_bytes(10)) }
    }

    tab.click("Withdraw {code.text}")
    if runs_off(tab) { too_wide.push("the dialog") }
    tab.visit("/codes/new")
    tab.type("Who is it for?", "W")
    expect tab.texts(css("[role=option]")) == [recipient]
    if runs_off(tab) { too_wide.push("the earlier recipients") }
    expect too_wide == []
  })
}
