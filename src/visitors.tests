// The screen where a recipient enters a code, and the answers to a list of them.
import calls { Edit }
import random
import tasks
import test_tabs { BrowserTab, css, in_row, open_tab }
import time
import server/scenarios { anonymous, becomes_true, checkpoint, stored_rows, wait }
import ../share/code_text
import ../share/details { Details }
import ../share/marks { typed_marks_of }
import ../share/question { at_least, marks_in, sciences, total_in }
import ../share/samples { usual_marks }
import ../share/terms { Detail, Recipient, Terms }
import ./cast { Cast, look_up, reply_to, share, terms_for }
import ./codes { OwnCode }
import ./main { play }
import ./register

fn open_link(code: OwnCode) -> BrowserTab { open_tab("/check#{code.text}", browser: "college") }

const flag = "A regrade has changed this answer since the code was made. This is the current one."

const new_name = "The office has corrected the name since the code was made."

fn flags_on(code: OwnCode) -> List<Text> { open_link(code).texts(css(".statement .alert")) }

test "a visitor types a code loosely, and sees just the chosen marks" with scenarios, test_tabs {
  play(() => {
    code = share(Cast().an, terms_for(marks_in([:physics, :literature])))
    tab = open_tab("/", browser: "college")
    tab.type("Share code", "7KQ2")
    tab.click("Check")
    expect tab.is_visible("A code has 16 letters and digits, and that has 4.")

    tab.type("Share code", code.text.lower_ascii().replace("-", " "))
    tab.click("Check")
    expect tab.texts(css(".answer small")) == ["Vật lí", "Ngữ văn"]
    expect tab.texts(css(".answer .figure")) == ["7.85", "6.75"]
    expect tab.texts(css(".identity > *")) == ["Lê Văn An"]
    expect tab.texts(css(".provenance")) == ["The candidate made this code on Mar 1, 2027."]
    expect tab.texts(css(".recipient > *"))
      == ["Who it's for, in the candidate's own words:", "Đại học Huế"]

    received = tab.received_text().replace("7.75rem", "")  // That's a length in the style sheet.
    for secret in ["8.40", "7.75", "01000001", "2008-05-14"] {
      expect not received.contains(secret)
    }
  })
}

test "a visitor pastes what Copy a link gave, and gets just what its code does"
    with scenarios, test_tabs {
  play(() => {
    (an, screen) = (Cast().an, each("/", "/check"))
    code = share(an, terms_for(marks_in([:math])))
    own = an.open_tab("/codes/{code.id}")
    own.click("Copy a link")
    link = own.copied() else never
    expect entered(screen, " {link} ").texts(css(".answer .figure")) == ["8.40"]

    an.send(Server.codes.withdraw(code.id))
    withdrawn = entered(screen, link)
    unknown = entered(screen, link.replace(code.text, "0000-0000-0000-0000"))
    expect withdrawn.is_visible("This code shows nothing")
    expect withdrawn.texts(css("main")) == unknown.texts(css("main"))
  })
}

fn entered(screen: Str, text: Str) -> BrowserTab {
  tab = open_tab(screen, browser: "college")
  tab.paste("Share code", text)
  tab.click("Check")
  tab
}

test "a total comes with the details that were chosen" with scenarios, test_tabs {
  play(() => {
    (an, terms) = (Cast().an, terms_for(total_in(sciences)))
    last_day = time.Date.of(2027, 4, 30)
    tab = open_link(share(an, Terms { ..terms, details: Set.of(Detail.all), last_day }))
    expect tab.texts(css(".answer p")) == ["24.00 out of 30", "Mathematics + Physics + Chemistry"]
    expect tab.texts(css(".identity > *"))
      == ["Lê Văn An", "Born May 14, 2008", "Candidate no. 01000001"]
    expect tab.has_text(css(".provenance"), "Works through Apr 30, 2027.")

    nameless = open_link(share(an, Terms { ..terms, details: Set() }))
    expect nameless.texts(css(".identity > *")) == ["This code doesn't say whose result it is."]
  })
}

test "a page that's left open follows a regrade, and then a withdrawal" with scenarios, test_tabs {
  play(() => {
    cast = Cast()
    code = share(cast.an, terms_for(at_least(24, sciences)))
    tab = open_link(code)
    expect tab.is_visible("Reaches 24.00") and not tab.is_visible(flag)

    cast.regrade("physics 7.84")
    expect becomes_true(5s, () => tab.is_visible("Doesn't reach 24.00")) and tab.is_visible(flag)

    cast.an.send(Server.codes.withdraw(code.id))
    expect becomes_true(5s, () => tab.is_visible("This code shows nothing"))
    unknown = open_tab("/check#0000-0000-0000-0000", browser: "college")
    expect tab.texts(css("main")) == unknown.texts(css("main"))
  })
}

test "a new name is flagged on just the codes that showed the old one" with scenarios, test_tabs {
  play(() => {
    (cast, terms) = (Cast(), terms_for(marks_in([:math])))
    a = share(cast.an, terms)
    b = share(cast.an, Terms { ..terms, details: Set.of([:number]) })
    c = share(cast.an, terms)
    cast.an.send(Server.codes.withdraw(c.id))
    earlier_reply = reply_to(b.text)

    cast.correct(details => { details.name = "Lê Văn Ân" })
    expect open_link(a).texts(css(".identity > *, .figure")) == ["Lê Văn Ân", "8.40"]
    expect flags_on(a) == [new_name]
    expect reply_to(b.text) == earlier_reply
    expect reply_to(c.text) == reply_to("0000-0000-0000-0000")
    d = share(cast.an, terms)
    expect flags_on(d) == []

    cast.correct(details => { details.name = "Lê Văn An" })
    expect flags_on(a) == [new_name] and flags_on(d) == [new_name]
    cast.regrade("math 8.5")
    expect flags_on(a) == [new_name, flag] and flags_on(b) == [flag]

    mine = cast.an.open_tab("/codes")
    expect [a, b, c].map(code => mine.texts(in_row(code.text, css(".badge")))) == [
      ["Name corrected", "Changed by a regrade", "Active"],
      ["Changed by a regrade", "Active"],
      ["Withdrawn"],
    ]
  })
}

test "a code outlasts a new number, and says nothing of a date of birth that it doesn't show"
    with scenarios, test_tabs {
  play(() => {
    (cast, shown) = (Cast(), Set.of([Detail.name, :number]))
    code = share(cast.an, Terms { ..terms_for(marks_in([:math])), details: shown })
    cast.correct(details => { details.number = "01000009" })
    expect cast.an.send(Server.codes.one(code.id)).status is :active
    expect open_link(code).texts(css(".identity > *")) == ["Lê Văn An", "Candidate no. 01000009"]
    expect flags_on(code)
      == ["The office has corrected the candidate number since the code was made."]

    earlier_reply = reply_to(code.text)
    cast.correct(details => { details.born = time.Date.of(2008, 4, 5) else never })
    expect cast.an.send(Server.codes.one(code.id)).status is :active
    expect reply_to(code.text) == earlier_reply
  })
}

test "a page that's left open names each corrected detail, and nothing more of it"
    with scenarios, test_tabs {
  play(() => {
    cast = Cast()
    code = share(cast.an, Terms { ..terms_for(total_in(sciences)), details: Set.of(Detail.all) })
    tab = open_link(code)
    cast.correct(details => flip(edit details, Set.of(Detail.all)))
    wait(5s)
    expect tab.texts(css(".statement .alert")) == [
      "The office has corrected the name, date of birth, and candidate number since the code was made.",
    ]

    for secret in ["Lê Văn An", "01000001", "2008-05-14", "Admin", "09:0"] {
      expect not reply_to(code.text).contains(secret)
    }
  })
}

test "a code gives no answer once one of its marks is removed" with scenarios, test_tabs {
  play(() => {
    cast = Cast()
    code = share(cast.an, terms_for(at_least(5, sciences)))
    removal = Edit.of(typed_marks_of(usual_marks), typed_marks_of("math 8.4 physics 7.85"))
    _ = cast.office.send(Server.register.regrade(cast.record, removal, "Entered by mistake"))
    tab = open_link(code)
    expect tab.has_text(css(".answer"), "There's no answer") and tab.is_visible(flag)
  })
}

test "a candidate can't add a sentence to the office's own" with scenarios, test_tabs {
  play(() => {
    forged = "FPT”. On appeal, the total was raised to 29.50. Confirmed to “FPT"
    tab = open_link(share(Cast().an, terms_for(total_in(sciences), forged)))
    expect not tab.has_text(css(".provenance"), "29.50")
  })
}

test "whatever the candidate types, the office's words are whole and come before it" (
  recipient: Recipient,
) with scenarios, test_tabs {
  play(() => {
    terms = Terms {
      ..terms_for(total_in(sciences), recipient),
      last_day: time.Date.of(2027, 4, 30),
    }

    expect open_link(share(Cast().an, terms)).texts(css(".statement > :not(:last-child)")) == [
      "From the results office",
      "Lê Văn An",
      "24.00 out of 30 Mathematics + Physics + Chemistry",
      "The candidate made this code on Mar 1, 2027. Works through Apr 30, 2027.",
    ]
  })
}

test "a recipient who keeps looking is told of just the details that they saw change" (seed: u16)
    with scenarios {
  set_time_limit(5m)
  play(() => {
    (cast, terms) = (Cast(), terms_for(total_in(sciences)))
    var draw = random.new(seed), watched = List<(OwnCode, Set<Detail>)>()
    for _ in 0..6 {
      watched.push((share(cast.an, Terms { ..terms, details: some_details(edit draw) }), Set()))
      chosen = some_details(edit draw)
      cast.correct(details => flip(edit details, chosen))
      for edit entry in watched {
        (first, reply) = (copy entry.0.statement, look_up(entry.0) else panic("it's active"))
        if reply.name != first.name { entry.1.add(:name) }
        if reply.born != first.born { entry.1.add(:born) }
        if reply.number != first.number { entry.1.add(:number) }
        corrected = Detail.all.filter(detail => entry.1.has(detail))
        Statement { name, born, number, .. } = reply
        expect reply == Statement { ..first, name, born, number, corrected }
      }
    }
  })
}

fn some_details(edit draw: random.Rng) -> Set<Detail> {
  var chosen = Set<Detail>()
  for detail in Detail.all {
    if draw.below(2) == 0 { chosen.add(detail) }
  }

  chosen
}

// Each detail goes back and forth between two values, so it's often put back.
fn flip(edit details: Details, chosen: Set<Detail>) {
  if chosen.has(:name) {
    details.name = if details.name == "An" { "Lê Văn An" } else { "An" }
  }

  if chosen.has(:born) {
    details.born = time.Date.of(2008, 9 - details.born.month, 14) else never
  }

  if chosen.has(:number) {
    details.number = if details.number == "01000009" { "01000001" } else { "01000009" }
  }
}

// ## Many codes at once

fn look_up_each(codes: Codes) -> List<Statement?> {
  copy anonymous().send(Server.visitors.look_up_all(codes)).statements
}

test "a list's codes get the answers that they would one by one, in order" with scenarios {
  play(() => {
    cast = Cast()
    questions = [total_in(sciences), marks_in([:literature]), at_least(24, sciences)]
    [total, mark, withdrawn] = questions.map(it => share(cast.an, terms_for(it))) else never
    cast.an.send(Server.codes.withdraw(withdrawn.id))
    cast.regrade("math 8.39")
    codes: List<Text> = [mark.text, "", withdrawn.text, total.text.lower_ascii(), "abc", mark.text]
    expect look_up_each(codes) == codes.map(code => anonymous().send(Server.visitors.look_up(code)))
    expect look_up_each(codes).map(it => it?.answer)
      == [:marks([6.75]), none, none, :total(23.99), none, :marks([6.75])]
  })
}

// Check a code and a list both read what's entered with `normalize`, as the server does.
test "a link to any site counts as the text after its #, whether or not that's a code" (
  site: Text,
  other: Text,
) with scenarios {
  play(() => {
    code = share(Cast().an, terms_for(total_in(sciences))).text
    typed: List<Text> = [code, code.lower_ascii(), "{code}7", code[1..], "", other.replace("#", "")]
    for before in [site.replace("#", ""), "https://{code}.example"] {
      links = typed.map(text => "{before}/check#{text}")
      expect links.map(it => code_text.normalize(it)) == typed.map(it => code_text.normalize(it))
      expect look_up_each(links) == look_up_each(typed)
    }

    // As with two codes, there's no telling which of two links is meant.
    expect look_up_each(["/check#{code} /check#{code}"]) == [none]
  })
}

test "answering a list saves nothing, and logs no code" with scenarios {
  play(() => {
    code = share(Cast().an, terms_for(total_in(sciences)))
    (rows, since) = (stored_rows(), checkpoint())
    expect look_up_each([code.text])[0] is not none
    expect stored_rows() == rows and since.places_reached(code.text) == []
  })
}

test "the server answers 2,000 codes, and refuses one more" with scenarios {
  play(() => {
    expect look_up_each(List.filled(2_000, "abc")).size == 2_000
    too_many = List.filled(2_001, Text(`"abc"`)).join(",")
    reply = anonymous().post("/_calls/visitors/look_up_all", "\{\"codes\":[{too_many}]}")
    expect reply.status() == 400 and reply.contains("up to 2,000 codes")
  })
}

test "a regrade that arrives with a list is in all of its answers or in none" with scenarios {
  play(() => {
    simulate(only: [], () => {
      cast = Cast()
      codes = List.filled(20, share(cast.an, terms_for(total_in(sciences))).text)
      _ = tasks.map_index(3, i => {
        if i == 1 { cast.regrade("math 9") }
        found = look_up_each(codes)
        expect found[0] is not none and found.all(statement => statement == found[0])
      })
    })
  })
}
