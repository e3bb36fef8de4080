import random
import tasks
import test_tabs { css, role }
import time
import server/scenarios { TestClient, wait }
import ../share/marks { Points, marks_of }
import ../share/question { at_least, marks_in, sciences, total_in }
import ./account { joined }
import ./cast { Cast, adding, begin_code, codes_of, renaming, share, terms_for, usual_recipient }
import ./codes
import ./nudging { fixed_marks, four, picked }
import ./main { play }

// The subjects that a new code is warned of, if every code is for the same recipient.
fn warned(new: Question, active: [Question], ended: [Question] = []) -> List<Subject> {
  history: List<Marks> = [marks_of("math 8 literature 5 physics 7 chemistry 6")]
  codes = active.map(asked => Earlier { terms: terms_for(asked), is_active: true, history })
    + ended.map(asked => Earlier { terms: terms_for(asked), is_active: false, history })
  exposures(terms_for(new), codes, history).map(exposure => exposure.subject)
}

const two_marks = marks_in([:math, :physics])
const their_total = total_in(sciences)

test "a total and all but one of its marks are warned of, whichever comes last" {
  expect warned(their_total, [two_marks]) == [:chemistry]
  expect warned(two_marks, [their_total]) == [:chemistry]
  expect warned(marks_in([:chemistry]), [marks_in([:math]), their_total]) == [:physics]
}

test "there's no warning while two marks remain, or none does" {
  expect warned(their_total, []) == []
  expect warned(their_total, [marks_in([:math, :literature])]) == []
  expect warned(their_total, [marks_in(sciences)]) == []
  expect warned(marks_in([:chemistry]), [two_marks, their_total]) == []
}

test "there's no warning for a threshold, or for a code that plays no part" {
  expect warned(at_least(21, sciences), [two_marks]) == []
  expect warned(marks_in([:literature]), [two_marks, their_total]) == []
}

test "a code that has ended may be remembered, but no longer excuses a mark" {
  expect warned(their_total, [], ended: [two_marks]) == [:chemistry]
  expect warned(their_total, [], ended: [two_marks, their_total]) == [:chemistry]
  expect warned(their_total, [two_marks], ended: [marks_in([:chemistry])]) == [:chemistry]
}

test "two totals that differ by one subject are warned of" {
  pair = total_in([:math, :physics])
  expect warned(their_total, [pair]) == [:chemistry]
  expect warned(their_total, [], ended: [pair]) == [:chemistry]
  expect warned(their_total, [pair], ended: [their_total]) == [:chemistry]
}

// ## On the server

test "the code isn't made until that warning is accepted, however the name is typed"
    with scenarios {
  play(() => {
    an = Cast().an
    _ = share(an, terms_for(two_marks, "Đại học Huế"))
    _ = share(an, terms_for(their_total, "Đại học Vinh"))
    terms = terms_for(their_total, " dai-hoc  HUE.")
    expect an.send(Server.codes.preview(terms)).exposures
      == [Exposure { subject: :chemistry, mark: 7.75, total: sciences }]
    expect an.send(Server.codes.make(terms, [])) fails e and e.message.contains("Chemistry")
    expect an.send(Server.codes.make(terms, [:math])) fails e and e.message.contains("Chemistry")
    _ = an.send(Server.codes.make(terms, [:chemistry]))
    expect codes_of(an).size == 3
  })
}

test "a total and its marks that are sent at once can't both slip past the warning" with scenarios {
  play(() => {
    simulate(only: [], () => {
      (an, questions) = (Cast().an, [two_marks, their_total])
      replies =
        tasks.map_index(2, i => an.post_call(Server.codes.make(terms_for(questions[i]), [])))
      expect replies.count(reply => reply.status() == 200) == 1
    })
  })
}

test "a mark needs no warning while a code shows it, and does once that has ended" with scenarios {
  play(() => {
    (an, preview) = (Cast().an, Server.codes.preview(terms_for(their_total)))
    _ = share(an, terms_for(two_marks))
    last_day = time.Date.of(2027, 3, 1)
    code = share(an, Terms { ..terms_for(marks_in([:chemistry])), last_day })
    expect an.send(preview).exposures.is_empty()
    if each(true, false) { an.send(Server.codes.withdraw(code.id)) } else { wait(9h) }
    expect an.send(preview).exposures.map(exposure => exposure.subject) == [:chemistry]
  })
}

// The warning, as in "physics was 7.85". This also checks that it holds the code back.
fn warning_for(an: TestClient, question: Question, recipient: Str = usual_recipient) -> List<Text> {
  terms = terms_for(question, recipient)
  found = copy an.send(Server.codes.preview(terms)).exposures
  if not found.is_empty() {
    expect share(an, terms) fails e and e.message.contains("Accept the warning")
  }

  found.map(it => "{it.subject.name} {if it.is_former { "was" } else { "is" }} {it.mark}")
}

test "two totals are warned of if only two tens can make up the difference" with scenarios {
  play(() => {
    cast = Cast()
    cast.regrade("physics 10 chemistry 10")
    _ = share(cast.an, terms_for(total_in([:math, :literature])))
    expect warning_for(cast.an, total_in([:math, :literature, :physics, :chemistry]))
      == ["physics is 10.00", "chemistry is 10.00"]
  })
}

test "thresholds on different subjects are warned of if they leave a mark no room" with scenarios {
  play(() => {
    cast = Cast()
    _ = share(cast.an, terms_for(total_in([:math, :physics])))
    _ = share(cast.an, terms_for(at_least(24, sciences)))
    expect warning_for(cast.an, at_least(7.76, [:chemistry])) == ["chemistry is 7.75"]
    expect warning_for(cast.an, at_least(7.77, [:chemistry])) == []
  })
}

// ## With a regrade between one code and the next

test "a mark that was shown before its regrade doesn't excuse the new one" with scenarios {
  play(() => {
    (cast, is_regraded_first) = (Cast(), each(false, true))
    questions = [marks_in([:physics]), total_in([:math, :chemistry])]
    codes = questions.map(question => share(cast.an, terms_for(question)))
    if is_regraded_first { cast.regrade("physics 9") }
    for code in codes { cast.an.send(Server.codes.withdraw(code.id)) }
    wait(1s)
    if not is_regraded_first { cast.regrade("physics 9") }
    expect warning_for(cast.an, their_total) == ["physics is 9.00"]
  })
}

test "a mark that has been removed is warned of, since it may come back" with scenarios {
  play(() => {
    cast = Cast()
    _ = share(cast.an, terms_for(total_in([:math, :physics])))
    cast.remove_mark(:physics)
    expect warning_for(cast.an, marks_in([:math])) == ["physics was 7.85"]
  })
}

test "two totals are warned of if they'd give a mark away once it's put back" with scenarios {
  play(() => {
    cast = Cast()
    _ = share(cast.an, terms_for(their_total))
    cast.remove_mark(:physics)
    cast.regrade("math 9")
    expect warning_for(cast.an, total_in([:math, :chemistry])) == ["physics was 7.85"]
  })
}

test "a code that gives no answer today doesn't excuse its marks" with scenarios {
  play(() => {
    cast = Cast()
    _ = share(cast.an, terms_for(two_marks))
    _ = share(cast.an, terms_for(marks_in([:chemistry])))
    cast.remove_mark(:physics)
    cast.regrade("math 9")
    expect warning_for(cast.an, total_in([:math, :chemistry])) == ["math is 9.00"]
  })
}

test "nor does it excuse a mark that it once helped to give away" with scenarios {
  play(() => {
    cast = Cast()
    for question in [
      total_in([:math, :literature]),
      marks_in([:literature]),
      total_in([:physics, :chemistry]),
    ] {
      _ = share(cast.an, terms_for(question), accepting: [:math])
    }

    cast.remove_mark(:literature)
    expect warning_for(cast.an, their_total) == ["math is 8.40"]
  })
}

test "a mark that was given away is warned of again after its regrade" with scenarios {
  play(() => {
    cast = Cast()
    for question in [total_in([:math, :physics]), their_total] {
      code = share(cast.an, terms_for(question), accepting: [:chemistry])
      cast.an.send(Server.codes.withdraw(code.id))
    }

    cast.regrade("chemistry 9")
    expect warning_for(cast.an, their_total) == ["chemistry is 9.00"]
  })
}

test "a total gives away only the marks that stood while it worked" with scenarios {
  play(() => {
    (cast, last_day) = (Cast(), time.Date.of(2027, 3, 1))
    code = share(cast.an, Terms { ..terms_for(their_total), last_day })
    cast.regrade("chemistry 9")
    if each(true, false) { cast.an.send(Server.codes.withdraw(code.id)) } else { wait(9h) }
    expect warning_for(cast.an, two_marks) == ["chemistry is 9.00"]
    wait(1s)
    cast.regrade("chemistry 5")
    expect warning_for(cast.an, two_marks) == ["chemistry was 7.75"]
  })
}

// ## After a rename

const gives_chemistry: List<Text> = ["chemistry is 7.75"]

test "a renamed recipient's codes count for its new name, and for its old one" with scenarios {
  play(() => {
    an = Cast().an
    code = share(an, terms_for(each(two_marks, total_in([:math, :physics])), "Vietel"))
    if each(true, false) { an.send(Server.codes.withdraw(code.id)) }
    _ = an.send(renaming(an, "Vietel", "Viettel"))
    for name in ["viettel", "vietel"] {
      expect warning_for(an, their_total, name) == gives_chemistry
    }

    expect warning_for(an, their_total, "FPT") == []
  })
}

test "joined recipients' codes count together, for any of their names" with scenarios {
  play(() => {
    an = Cast().an
    _ = share(an, terms_for(marks_in([:math]), "FTU"))
    _ = share(an, terms_for(marks_in([:physics]), "Ngoại thương"))
    expect warning_for(an, their_total, "FTU") == []
    _ = an.send(renaming(an, "FTU", "ngoai thuong", joining: "Ngoại thương"))
    _ = an.send(renaming(an, "ngoai thuong", "ĐHNT"))
    for name in ["FTU", "Ngoại thương", "ĐHNT"] {
      expect warning_for(an, their_total, name) == gives_chemistry
    }
  })
}

test "a code that's made for the old name counts for the new one, even once it's renamed too"
    with scenarios {
  play(() => {
    an = Cast().an
    for (subject, new_name) in [(Subject.math, "Viettel"), (:physics, "VT")] {
      _ = share(an, terms_for(marks_in([subject]), "Vietel"))
      expect warning_for(an, their_total, "Viettel").any(it => it.starts_with("chemistry"))
        == (subject is :physics)
      _ = an.send(renaming(an, "Vietel", new_name))
    }

    for name in ["Vietel", "Viettel", "VT"] {
      expect warning_for(an, their_total, name) == gives_chemistry
    }
  })
}

// She typed FPT for codes that went to FTU, and now shares with FPT itself.
test "a code that has been renamed away excuses no mark for its old name" with scenarios {
  play(() => {
    an = Cast().an
    _ = share(an, terms_for(marks_in([:chemistry]), "FPT"))
    _ = an.send(renaming(an, "FPT", "FTU"))
    _ = share(an, terms_for(each(two_marks, total_in([:math, :physics])), "FPT"))
    expect warning_for(an, their_total, "FPT") == gives_chemistry
    expect not warning_for(an, their_total, "FTU").any(it => it.starts_with("chemistry"))
  })
}

test "a mark that's shown under another heading doesn't excuse what a renamed total gives away"
    with scenarios {
  play(() => {
    (an, pair) = (Cast().an, total_in([:math, :physics]))
    _ = share(an, terms_for(their_total, "ĐHQG"))
    _ = an.send(renaming(an, "ĐHQG", "ĐHQG Hà Nội"))
    chemistry = share(an, terms_for(marks_in([:chemistry]), "ĐHQG"))
    _ = an.send(renaming(an, "ĐHQG", "ĐHQG HCM"))
    for name in ["ĐHQG", "ĐHQG Hà Nội"] { expect warning_for(an, pair, name) == gives_chemistry }
    expect warning_for(an, pair, "ĐHQG HCM") == []
    for harmless in [marks_in([:literature]), at_least(16.25, [:math, :physics])] {
      expect warning_for(an, harmless, "ĐHQG") == []
    }

    if each(true, false) {
      an.send(Server.codes.withdraw(chemistry.id))
      expect warning_for(an, pair, "ĐHQG HCM") == gives_chemistry
    } else {
      _ = an.send(Server.codes.make(terms_for(pair, "ĐHQG"), [:chemistry]))
      expect an.send(Server.codes.by_recipient()).map(it => copy it.name)
        == ["ĐHQG", "ĐHQG HCM", "ĐHQG Hà Nội"]
    }
  })
}

test "nor does it after a regrade, and the warning quotes the new mark" with scenarios {
  play(() => {
    (cast, pair) = (Cast(), total_in([:math, :physics]))
    for (question, new_name) in [
      (their_total, "ĐHQG Hà Nội"),
      (marks_in([:chemistry]), "ĐHQG HCM"),
    ] {
      _ = share(cast.an, terms_for(question, "ĐHQG"))
      _ = cast.an.send(renaming(cast.an, "ĐHQG", new_name))
    }

    cast.regrade("chemistry 9")
    for name in ["ĐHQG", "ĐHQG Hà Nội"] {
      expect warning_for(cast.an, pair, name) == ["chemistry is 9.00"]
    }

    expect warning_for(cast.an, pair, "ĐHQG HCM") == []
  })
}

// Each threshold is just reached or just missed, since others give nothing away.
fn drawn_question(edit draw: random.Rng, marks: Marks, has_thresholds: Bool) -> Question {
  subjects = picked(draw.below(15) + 1, four)
  least = Points.units(subjects.sum(subject => marks[subject].units) + draw.below(2))
  match draw.below(if has_thresholds { 6 } else { 3 }) {
    0 => marks_in(
      [subjects[0], subjects[subjects.size - 1]][..min(subjects.size, 1 + draw.below(2))]
    )
    1 | 2 => if subjects.size == 1 { marks_in(subjects) } else { total_in(subjects) }
    else => at_least(least, subjects)
  }
}

// The harm is that any of the recipients who once had this name learns a mark that they aren't
// shown. Some may be the same college, so this tries every choice of their codes, on a model that
// shares nothing with the deductions.
test "whichever of the renamed codes its recipient holds, each mark that they'd learn is warned of" (
  seed: u16,
) {
  set_time_limit(5m)
  var draw = random.new(seed)
  marks = marks_of("math 8 literature {[0, 5, 5, 10][draw.below(4)]} physics 7 chemistry 6")
  has_thresholds = draw.below(2) == 0
  [new, listed, a, b, c] =
    List.filled_by(5, _ => drawn_question(edit draw, marks, has_thresholds)) else never
  (own, renamed) = ([listed][..draw.below(2)], [a, b, c])
  var codes =
    own.map(asked => Earlier { terms: terms_for(asked), is_active: true, history: [marks] })
  for asked in renamed {
    codes.push(Earlier {
      terms: terms_for(asked),
      is_active: draw.below(4) > 0,
      history: [marks],
      new_name: "Campus {draw.below(3)}",
    })
  }

  found = exposures(terms_for(new), codes, [marks]).map(exposure => exposure.subject)
  for choice in 0..8 {
    held = own + [0, 1, 2].filter(i => (choice >> i) & 1 == 1).map(i => copy renamed[i])
    known = fixed_marks(held, marks)
    for subject in fixed_marks(held + [copy new], marks) {
      is_on_show = (own + [copy new]).any(it => it.extent is :marks and it.subjects.has(subject))
      expect known.has(subject) or is_on_show or found.has(subject)
    }
  }
}

// ## Once the record has changed hands

test "a new holder accepts whatever the last one's codes could give away" with scenarios {
  play(() => {
    (cast, chi) = (Cast(), joined("chi"))

    // Later edits of the record mustn't make the warning depend on whether there's such a code.
    if each(true, false) { _ = share(cast.an, terms_for(two_marks)) }
    for name in ["typo", "chi"] { cast.hand_to(name) }
    cast.remove_mark(:literature)
    previews = [their_total, two_marks, at_least(20, sciences)].map(question => {
      chi.send(Server.codes.preview(terms_for(question)))
    })

    expect previews.all(it => it.exposures.is_empty())
    expect previews.map(it => it.at_risk) == [sciences, [:literature, :chemistry], []]
    expect chi.send(Server.codes.make(terms_for(their_total), [:chemistry])) fails e
      and e.message.contains("earlier codes")
    _ = chi.send(Server.codes.make(terms_for(their_total), sciences))
  })
}

test "a correction that takes the record from nobody brings no warning" with scenarios {
  play(() => {
    first = Cast()
    first.hand_to("an")
    expect share(first.an, terms_for(their_total)).status is :active
    cast = Cast { ..first, record: first.office.send(adding("Typo", "01000002")) }
    cast.hand_to("chi")
    expect share(joined("chi"), terms_for(their_total)).status is :active
  })
}

// ## Through the page

const chemistry_warning = "They could work out that your Chemistry mark is 7.75, by taking Mathematics and Physics from your total."
const acceptance = "I understand. Share it anyway."

test "a candidate is warned before sharing, and may go on" with scenarios, test_tabs {
  play(() => {
    an = Cast().an
    an.send(Server.codes.withdraw(share(an, terms_for(two_marks, "Viettel")).id))
    tab = begin_code(an, "viettel", "A total")
    expect tab.texts(css(".exposure p")) == [chemistry_warning]
    tab.click("Make the code")
    expect codes_of(an).size == 1

    tab.click(acceptance)
    tab.type("Who is it for?", "FPT")
    expect tab.count(css(".exposure")) == 0
    tab.type("Who is it for?", "Viettel")
    tab.press("escape")
    expect not tab.is_checked(acceptance)
    tab.click(acceptance)
    tab.click("Make the code")
    expect codes_of(an).size == 2
  })
}

test "a form that's out of date gets the warning in place of a code" with scenarios, test_tabs {
  play(() => {
    an = Cast().an
    tab = begin_code(an, "Viettel", "A total")
    tab.set_network(:late_request(2s))
    tab.click("Make the code")
    _ = share(an, terms_for(two_marks, "Viettel"))
    wait(10s)
    expect tab.is_visible(chemistry_warning) and codes_of(an).size == 1
  })
}

test "an earlier recipient is offered, and their two totals are warned of"
    with scenarios, test_tabs {
  play(() => {
    an = Cast().an
    for name in ["Đại học Huế", "FPT"] {
      _ = share(an, terms_for(total_in([:math, :chemistry]), name))
    }

    tab = begin_code(an, "", "A total")
    tab.type("Who is it for?", "hue")
    expect tab.texts(role(:option)) == ["Đại học Huế"]
    tab.click(role(:option))
    expect tab.texts(css(".exposure p")) == [
      "They could work out that your Physics mark is 7.85, since no other mark would fit their answers.",
    ]
  })
}

test "the warning doesn't call a removed mark the current one" with scenarios, test_tabs {
  play(() => {
    cast = Cast()
    _ = share(cast.an, terms_for(total_in([:math, :literature]), "Viettel"))
    cast.remove_mark(:literature)
    expect begin_code(cast.an, "Viettel", "Marks").texts(css(".exposure p")) == [
      "They could work out that your Literature mark was 6.75, by taking Mathematics from your total.",
    ]
  })
}

test "a new holder is told that there may be other codes, and may go on" with scenarios, test_tabs {
  play(() => {
    Cast().hand_to("chi")
    chi = joined("chi")
    tab = begin_code(chi, "Viettel", "A total")
    expect tab.has_text(css(".exposure"), "earlier codes that your account can't see")
    tab.click("Make the code")
    expect codes_of(chi).is_empty()
    tab.click(acceptance)
    tab.click("Make the code")
    expect codes_of(chi).size == 1
  })
}
