import calls { Edit, ExportCall }
import extra/data_table { Query }
import server/access_test { Customer }
import server/scenarios { TestClient, anonymous, checkpoint }
import server/two_worlds
import ../share/details { Details }
import ../share/marks { Subject }
import ../share/question { at_least, marks_in, sciences, total_in }
import ../share/terms { Detail, Terms }
import ./account { joined, mailed_code, signed_in }
import ./cast { Cast, adding, codes_of, renaming, share, terms_for }
import ./codes
import ./main { play }
import ./people { invited }
import ./register
import ./visitors
import ./imports
import ./reset

// This fails if a user can see or change what's another's, or use what's only for staff. It finds
// each export by itself, so only what's meant to be shared is listed here.
test "each route keeps users apart" with scenarios {
  set_time_limit(5m)
  access_test.run(play, set_up_users, [
    :shared("/_calls/account/join"),
    :shared("/_calls/reset/*"),
    :shared_input("/_calls/visitors/look_up", "code"),  // A code works for whoever has it.
    :shared_input("/_calls/visitors/look_up_all", "codes"),
  ])
}

// The test above lets a `:shared` route send anything. This one plays a scene twice, changing only
// a secret, and fails if any route then sends an outsider something different.
test "only staff can tell what a member's email address is" with scenarios {
  set_time_limit(5m)
  two_worlds.run(play, worlds => {
    (admin, (bo, _)) = (signed_in("admin"), invited("bo"))
    _ = worlds.secretly_either(
      owner: admin,
      outsiders: [bo, anonymous()],
      () => admin.post_call(Server.people.invite("Ann", "ann@example.com", :candidate)),
      () => admin.post_call(Server.people.invite("Ann", "amy@example.com", :candidate)),
    )
  })
}

// `two_worlds` can't make up a spreadsheet or a mailed link, so each outsider is given those here.
fn import_and_reset(outsiders: [TestClient]) {
  for i, outsider in outsiders {
    rows = "Name,Number,Born,Email,Math\nHà,0900000{i},14/05/2008,ha{i}@example.com,5"
    _ = outsider.post_call(Server.imports.save(rows))
    (_, since) = (joined("ha{i}"), checkpoint())
    outsider.send(Server.reset.send_link("ha{i}@example.com"))
    outsider.send(Server.reset.set_password(mailed_code("ha{i}", since), "another-password"))
  }
}

// An has a code with these terms, and in one of two worlds the office sends the call that `change`
// gives. Her code's recipient and another candidate mustn't be able to tell which.
fn expect_unseen<T: Copy + Owned>(
  terms: Terms,
  is_withdrawn: Bool = false,
  change: fn(Cast) -> ExportCall<T>,
) {
  two_worlds.run(play, worlds => {
    (cast, visitor, chi) = (Cast(), anonymous(), joined("chi"))
    Cast { office, an, .. } = cast
    _ = office.send(adding("Chi", "01000002"))
    code = share(an, terms)
    if is_withdrawn { an.send(Server.codes.withdraw(code.id)) }
    call = change(cast)
    _ = worlds.secretly(owner: office, outsiders: [visitor, chi], () => office.post_call(call))
    expect (visitor.send(Server.visitors.look_up(code.text)) is none) == is_withdrawn
    _ = visitor.send(Server.visitors.look_up_all([code.text]))
    _ = chi.send(Server.codes.preview(terms))
    _ = share(chi, terms)
    import_and_reset([visitor, chi])
  })
}

test "a regrade of a mark that wasn't chosen can't be noticed" with scenarios {
  set_time_limit(5m)
  expect_unseen(terms_for(marks_in([:math, :physics])), cast => cast.regrading("chemistry 2"))
}

test "a regrade that keeps the total can't be noticed" with scenarios {
  set_time_limit(5m)
  expect_unseen(terms_for(total_in(sciences)), cast => cast.regrading("math 7.4 physics 8.85"))
}

test "a regrade that stays on its side of the threshold can't be noticed" with scenarios {
  set_time_limit(5m)
  expect_unseen(terms_for(at_least(20, sciences)), cast => cast.regrading("math 4.4"))
}

test "no regrade can be noticed through a withdrawn code" with scenarios {
  set_time_limit(5m)
  expect_unseen(terms_for(total_in(sciences)), is_withdrawn: true, cast => cast.regrading("math 1"))
}

fn correcting_name_and_birth(cast: Cast) -> ExportCall<Details> {
  cast.correcting(details => {
    details.name = "Lê Văn Ân"
    details.born = details.born.plus_days(1) else never
  })
}

test "a correction of details that a code doesn't show can't be noticed" with scenarios {
  set_time_limit(5m)
  terms = Terms { ..terms_for(total_in(sciences)), details: Set.of([:number]) }
  expect_unseen(terms, cast => correcting_name_and_birth(cast))
}

test "no correction can be noticed through a withdrawn code" with scenarios {
  set_time_limit(5m)
  terms = Terms { ..terms_for(total_in(sciences)), details: Set.of(Detail.all) }
  expect_unseen(terms, is_withdrawn: true, cast => correcting_name_and_birth(cast))
}

test "an officer can't tell that a candidate has made a code" with scenarios {
  set_time_limit(5m)
  two_worlds.run(play, worlds => {
    (cast, making) = (Cast(), Server.codes.make(terms_for(total_in(sciences)), []))
    _ = worlds.secretly(owner: cast.an, outsiders: [cast.office], () => cast.an.post_call(making))
    cast.regrade("math 9")
    _ = cast.office.send(Server.register.list(Query {}))
    _ = cast.office.post_call(Server.codes.rename("a guess", none, Edit.of("Đại học Huế", "FPT")))
    import_and_reset([cast.office])

    // After the scene, the officer tries every word that An is sent. A code is meant to work for
    // whoever has it, so it's withdrawn first.
    for code in codes_of(cast.an) { cast.an.send(Server.codes.withdraw(code.id)) }
  })
}

test "nor can an officer who hands the record to a second account" with scenarios {
  set_time_limit(5m)
  two_worlds.run(play, worlds => {
    (cast, second) = (Cast(), joined("second"))
    making = Server.codes.make(terms_for(marks_in([:math, :physics])), [])
    outsiders = [copy cast.office, copy second]
    _ = worlds.secretly(owner: cast.an, outsiders: outsiders, () => cast.an.post_call(making))
    _ = codes_of(cast.an)
    cast.hand_to("second")

    // If An's code changed the warning, they could guess their way to her recipients.
    probe = terms_for(total_in(sciences))
    _ = second.send(Server.codes.preview(probe))
    _ = second.post_call(Server.codes.make(probe, []))
    _ = second.post_call(Server.codes.make(probe, [:math, :physics]))
    _ = second.send(Server.codes.make(probe, Subject.all))
    _ = second.send(renaming(second, probe.recipient, "FPT"))
    _ = second.send(renaming(second, "FPT", probe.recipient))
    import_and_reset(outsiders)
  })
}

test "no visitor, officer, other candidate or next holder can tell of a rename" with scenarios {
  set_time_limit(5m)
  two_worlds.run(play, worlds => {
    (cast, visitor, chi, next) = (Cast(), anonymous(), joined("chi"), joined("next"))
    _ = cast.office.send(adding("Chi", "01000002"))
    terms = terms_for(marks_in([:math, :physics]), "FTU")
    code = share(cast.an, terms)
    _ = share(chi, terms)
    outsiders = [copy visitor, copy chi, copy cast.office, copy next]
    call = renaming(cast.an, "FTU", "Ngoại thương")
    _ = worlds.secretly(owner: cast.an, outsiders: outsiders, () => cast.an.post_call(call))
    _ = codes_of(cast.an)
    expect visitor.send(Server.visitors.look_up(code.text)) is not none
    _ = visitor.send(Server.visitors.look_up_all([code.text]))
    _ = cast.office.send(Server.register.record(cast.record))

    // If An's new name changed a warning or a join, they could guess their way to it.
    cast.hand_to("next")
    probe = terms_for(total_in(sciences), "Ngoại thương")
    for other in [copy chi, copy next] {
      _ = other.send(Server.codes.preview(probe))
      _ = other.send(Server.codes.make(terms_for(at_least(20, sciences), "FPT"), []))
      _ = other.send(renaming(other, "FPT", probe.recipient))
    }

    import_and_reset(outsiders)
  })
}

test "no candidate or officer can tell that a list was checked" with scenarios {
  set_time_limit(5m)
  two_worlds.run(play, worlds => {
    (cast, college) = (Cast(), anonymous())
    terms = terms_for(total_in(sciences))
    (code, outsiders) = (share(cast.an, terms), [copy cast.an, copy cast.office])
    var listed = List<Text>()
    _ = worlds.secretly(owner: college, outsiders: outsiders, () => {
      listed.push(code.text)
      college.post_call(Server.visitors.look_up_all(listed))
    })

    // `two_worlds` has to see the owner read the secret, so the college checks its list again.
    _ = college.send(Server.visitors.look_up_all(listed))
    _ = cast.an.send(Server.codes.preview(terms))
    _ = share(cast.an, terms)
    cast.regrade("math 9")
    import_and_reset(outsiders)
  })
}

// List what a lower role may use after `except`, so that a route that's added later is refused too.
const only_for_admins = """
  /_calls/people/* except /_calls/people/list /_calls/people/invite /_calls/people/withdraw
  /_calls/people/set_disabled
  """

// This is called for each of two users, on one server. If the test can't make an export work, it
// prints a line to add here, and a release waits for that.
fn set_up_users(name: Str) -> Customer {
  (user, signed_out, admin) = (joined(name), joined("old-{name}"), signed_in("admin"))
  expect signed_out.post("/_calls/sign_out", "").status() == 204
  ((clerk, _), (leaver, leaver_id)) =
    (invited("clerk-{name}", :officer), invited("left-{name}", :officer))
  give_record_and_code(admin, user, name)
  give_record_and_code(admin, leaver, "left-{name}")
  Customer {
    people: [user],
    staff: [copy admin, copy clerk],  // They may see every user's data.
    staff_only: ["/_calls/imports/*", "/_calls/people/*", "/_calls/register/*"],
    refused: [(signed_out, "/_calls/account/my_name"), (clerk, only_for_admins)],
    leavers: [(leaver, admin.new_call(Server.people.set_disabled(leaver_id, true)))],
  }
}

fn give_record_and_code(office: TestClient, candidate: TestClient, name: Str) {
  _ = office.send(adding(name, office.send(Server.register.count()).zero_pad(8)))
  terms = terms_for(total_in(sciences), "The college of {name}")
  _ = candidate.send(Server.codes.preview(terms))
  code = share(candidate, terms)
  (short_name, new_name) = ("{name}'s college", "The university of {name}")
  _ = share(candidate, Terms { ..terms, recipient: short_name })
  _ = candidate.send(renaming(candidate, terms.recipient, new_name))
  _ = candidate.send(renaming(candidate, short_name, new_name, joining: new_name))
  _ = candidate.send(Server.visitors.look_up(code.text))
  _ = candidate.send(Server.visitors.look_up_all([code.text]))
}
