// Renaming a recipient in My codes.
import calls { Edit }
import tasks
import test_tabs { BrowserTab, css, role }
import server/scenarios { TestClient, anonymous, kill, start, wait }
import ../share/question { Question, at_least, marks_in, sciences, total_in }
import ../share/terms { Terms }
import ./account { joined }
import ./cast {
  Cast, adding, look_up, recipient_named, renaming, reply_to, runs_off, share, terms_for,
}
import ./codes { OwnCode }
import ./main { play }
import ./register
import ./visitors

const ftu_in_full = "Đại học Ngoại thương"
const ftu_in_capitals = "ĐẠI HỌC NGOẠI THƯƠNG"

// An's codes are A, B, C and so on, in the order that she made them.
data Scene { cast: Cast, codes: List<OwnCode> = [] }

fn Scene.new() -> Scene {
  var scene = Scene { cast: Cast() }
  scene.make("FTU", marks_in([:literature]))
  scene.make(ftu_in_full, at_least(20, sciences))
  scene.make("Vietel", marks_in([:math]))
  scene.make("FTU", at_least(5, [:literature]))
  scene.cast.an.send(Server.codes.withdraw(scene.code('D').id))
  scene
}

fn Scene.make(edit self, recipient: Str, question: Question) {
  terms = Terms { ..terms_for(question, recipient), details: Set.of([:name, :number]) }
  @codes.push(share(@cast.an, terms))
}

fn Scene.code(self, letter: u8) -> OwnCode { @codes[letter - 'A'] }

fn Scene.rename(self, name: Str, new_name: Str, joining: Str? = none) {
  _ = @cast.an.send(renaming(@cast.an, name, new_name, joining))
}

// My codes, as in "FTU: DA".
fn Scene.listing(self) -> List<Text> {
  @cast.an.send(Server.codes.by_recipient()).map(recipient => {
    positions = recipient.codes.map(code => @codes.find_where(it => it.id == code.id) else never)
    "{recipient.name}: {positions.map(at => "{Char(u8('A' + at))}").join("")}"
  })
}

const first_listing: List<Text> = ["FTU: DA", "Vietel: C", "{ftu_in_full}: B"]

test "a recipient is listed under its new name, and a visitor sees the old one" with scenarios {
  play(() => {
    scene = Scene()
    reply = reply_to(scene.code('C').text)
    scene.rename("Vietel", "Viettel")
    for _ in 0..2 {
      expect scene.listing() == ["FTU: DA", "Viettel: C", "{ftu_in_full}: B"]
      expect reply_to(scene.code('C').text) == reply
      expect look_up(scene.code('C')) is some(seen)
        and (seen.recipient, seen.answer, seen.is_changed) == ("Vietel", :marks([8.40]), false)
      kill()
      start([])
    }
  })
}

test "a join needs agreeing to, and changes no code's answer or status" with scenarios {
  play(() => {
    scene = Scene()
    list = Server.visitors.look_up_all(scene.codes.map(code => copy code.text))
    before = copy anonymous().send(list).statements
    expect scene.rename("FTU", ftu_in_capitals) fails e and e.kind is :invalid
    expect scene.rename("FTU", ftu_in_capitals, joining: "Vietel") fails e and e.kind is :invalid
    expect scene.rename("FTU", "FPT", joining: "Vietel") fails e and e.kind is :invalid
    expect scene.listing() == first_listing

    scene.rename("FTU", ftu_in_capitals, joining: ftu_in_full)
    expect scene.listing() == ["{ftu_in_capitals}: DBA", "Vietel: C"]
    expect recipient_named(scene.cast.an, ftu_in_capitals).codes.map(code => code.status)
      == [:withdrawn, :active, :active]
    expect anonymous().send(list).statements == before and before[3] is none
  })
}

test "a later code joins the new name without respelling it, and the old name is free"
    with scenarios {
  play(() => {
    var scene = Scene()
    scene.rename("Vietel", " Viettel ")
    scene.make("viettel", marks_in([:literature]))
    scene.make("Vietel", marks_in([:literature]))
    expect scene.listing() == ["Vietel: F", "Viettel: EC", "FTU: DA", "{ftu_in_full}: B"]
    expect scene.code('E').recipient == "Viettel"
    expect look_up(scene.code('E'))?.recipient == "viettel"

    scene.rename("Viettel", "VT")
    expect scene.listing()[..2] == ["Vietel: F", "VT: EC"]
  })
}

test "two recipients can swap names" with scenarios {
  play(() => {
    scene = Scene()
    scene.rename("FTU", "Other")
    scene.rename("Vietel", "FTU")
    scene.rename("Other", "Vietel")
    expect scene.listing() == ["Vietel: DA", "FTU: C", "{ftu_in_full}: B"]
  })
}

test "a new name has the limits of a new code's" with scenarios {
  play(() => {
    scene = Scene()
    for name in ["", "  ", "ế".repeat(121)] {
      expect scene.rename("Vietel", name) fails e
        and e.message == "Say who it's for, in up to 120 characters."
    }

    expect scene.listing() == first_listing
    scene.rename("Vietel", "ế".repeat(120) + " ")
    expect scene.listing()[1] == "{"ế".repeat(120)}: C"
  })
}

test "a rename leaves another candidate's codes, and an officer's view, alone" with scenarios {
  play(() => {
    (scene, binh) = (Scene(), joined("binh"))
    Cast { office, record, .. } = scene.cast
    _ = office.send(adding("Trần Thị Bình", "01000002"))
    _ = share(binh, terms_for(marks_in([:math]), "FTU"))
    (listing, viewing) = (Server.codes.by_recipient(), Server.register.record(record))
    before = (binh.send(listing), office.send(viewing))
    scene.rename("FTU", "Ngoại thương")
    expect (binh.send(listing), office.send(viewing)) == before
    expect recipient_named(binh, "FTU").codes.size == 1
  })
}

test "nobody else can rename a recipient, even once they hold the record" with scenarios {
  play(() => {
    (scene, chi) = (Scene(), joined("chi"))
    scene.rename("Vietel", "Viettel")
    call = renaming(scene.cast.an, "Viettel", "Hacked")
    scene.cast.hand_to("chi")
    for other in [copy chi, copy scene.cast.office, copy scene.cast.an] {
      expect other.send(call) fails e and e.message == "You have no such code."
    }

    // Her codes are neither joined with the next holder's, nor renamed along with them.
    _ = share(chi, terms_for(at_least(20, sciences), "viettel"))
    _ = chi.send(renaming(chi, "viettel", "ftu"))
    scene.cast.hand_to("an")
    expect scene.listing() == ["FTU: DA", "Viettel: C", "{ftu_in_full}: B"]
  })
}

test "a rename that was sent before another doesn't undo it" with scenarios {
  play(() => {
    scene = Scene()
    late = renaming(scene.cast.an, "Vietel", "Viettel")
    scene.rename("Vietel", "FTU", joining: "FTU")
    expect scene.cast.an.send(late) fails _
    expect scene.listing() == ["FTU: DCA", "{ftu_in_full}: B"]
  })
}

test "two renames to one name that are sent at once don't make a join" with scenarios {
  play(() => {
    simulate(only: [], () => {
      scene = Scene()
      calls = ["FTU", "Vietel"].map(name => renaming(scene.cast.an, name, "FPT"))
      replies = tasks.map_index(2, i => scene.cast.an.post_call(calls[i]))
      expect replies.count(reply => reply.status() == 200) == 1 and scene.listing().size == 3
    })
  })
}

test "a join is saved whole, even if the server crashes or its disk fails" with scenarios {
  play(() => {
    scene = Scene()
    joined_up: List<Text> = ["ftu: DBA", "Vietel: C"]
    same_call = scene.cast.an.with_header("idempotency-key", "join")
    joining = renaming(scene.cast.an, ftu_in_full, "ftu", joining: "FTU")
    _ = simulate(() => same_call.post_call(joining))
    expect [copy first_listing, copy joined_up].has(scene.listing())
    _ = same_call.send(joining)
    expect scene.listing() == joined_up
  })
}

// ## Through the page

fn rename_in(tab: BrowserTab, name: Str, new_name: Str) {
  tab.click("Rename {name}")
  tab.type("New name", new_name)
  tab.click("Save the name")
}

// Each heading, followed by its codes.
fn listed_in(tab: BrowserTab) -> List<Text> { tab.texts(css("section > h2, section .code")) }

// What the page should list, given as in "FTU: DA".
fn Scene.spelled_out(self, listing: [Text]) -> List<Text> {
  listing.flat_map(line => {
    (name, some(letters)) = line.cut_text(": ") else never
    List.filled(1, Text(name)) + letters.bytes.map(letter => copy @code(letter).text)
  })
}

test "a candidate mends a name, and the form offers the names that she has now"
    with scenarios, test_tabs {
  play(() => {
    scene = Scene()
    tab = scene.cast.an.open_tab("/codes")
    rename_in(tab, "Vietel", "Viettel")
    expect tab.count(css("dialog")) == 0 and tab.is_focused("Rename Viettel")
    expect listed_in(tab) == scene.spelled_out(["FTU: DA", "Viettel: C", "{ftu_in_full}: B"])

    tab.click("New code")
    tab.press_in("Who is it for?", "arrowdown")
    expect tab.texts(role(:option)) == ["FTU", "Viettel", ftu_in_full]
  })
}

test "the page asks before a join, and cancelling changes nothing" with scenarios, test_tabs {
  play(() => {
    scene = Scene()
    tab = scene.cast.an.open_tab("/codes")
    rename_in(tab, "FTU", ftu_in_capitals)
    expect tab.is_visible("Join “FTU” with “{ftu_in_full}”?")
    tab.click("Cancel")
    expect scene.listing() == first_listing
    tab.click("Cancel")
    expect listed_in(tab) == scene.spelled_out(first_listing)

    rename_in(tab, "FTU", ftu_in_capitals)
    tab.click("Join them")
    expect listed_in(tab) == scene.spelled_out(["{ftu_in_capitals}: DBA", "Vietel: C"])
    expect tab.texts(css("li .badge")) == ["Withdrawn", "Active", "Active", "Active"]
    expect tab.count(css("dialog")) == 0 and tab.is_visible("The new name is saved.")
  })
}

test "a code's page and its withdrawal use the new name, but not what they see"
    with scenarios, test_tabs {
  play(() => {
    var scene = Scene()
    scene.rename("Vietel", "Viettel")
    scene.make("viettel", marks_in([:literature]))
    (code, typed) = each((scene.code('C').text, "Vietel"), (scene.code('E').text, "viettel"))
    tab = scene.cast.an.open_tab("/codes")
    tab.click("Withdraw {code}")
    expect tab.is_visible("Withdraw this code from Viettel?")
    tab.click("Cancel")
    tab.click(code)
    expect tab.texts(css("h1")) == ["Code for Viettel"] and tab.title() == "Code for Viettel"
    expect tab.has_text(css(".statement .recipient"), typed)
    expect tab.texts(css(".statement"))
      == anonymous().open_tab("/check#{code}").texts(css(".statement"))
    tab.click("Withdraw {code}")
    expect tab.is_visible("Withdraw this code from Viettel?")
  })
}

test "a new case, or an earlier name, isn't taken for a join" with scenarios, test_tabs {
  play(() => {
    (scene, names) = (Scene(), ["Vietel", "VIETEL", "Tập đoàn Viettel", "Vietel"])
    tab = scene.cast.an.open_tab("/codes")
    for i in 1..names.size {
      rename_in(tab, names[i - 1], names[i])
      expect tab.count(css("dialog")) == 0
      expect listed_in(tab) == scene.spelled_out(["FTU: DA", "{names[i]}: C", "{ftu_in_full}: B"])
    }
  })
}

test "a blank or overlong name is refused, and the longest fits on a phone"
    with scenarios, test_tabs {
  set_time_limit(5m)
  play(() => {
    (scene, longest) = (Scene(), "W".repeat(120))
    tab = scene.cast.an.open_tab("/codes")
    tab.resize(390, 800)
    for name in ["", " ", "{longest}W"] {
      rename_in(tab, "Vietel", name)
      expect tab.is_visible("Say who it's for, in up to 120 characters.")
      tab.click("Cancel")
      expect scene.listing() == first_listing
    }

    rename_in(tab, "Vietel", longest)
    expect tab.texts(css("section > h2"))[1] == longest and not runs_off(tab)
    expect tab.bounding_boxes(css("section > h2, section > button"))
      .all(box => box.x >= 0.0 and box.x + box.width <= 390.0)

    rename_in(tab, longest, "FTU")
    expect tab.is_visible("Join them") and not runs_off(tab)
  })
}

test "a join brings the notice of what both lots of codes give away" with scenarios, test_tabs {
  play(() => {
    var scene = Scene()
    scene.make("FPT", total_in([:math, :physics]))
    tab = scene.cast.an.open_tab("/codes")
    expect tab.count(css(".given-away")) == 0
    rename_in(tab, "FPT", "Vietel")
    tab.click("Join them")
    expect tab.texts(css(".given-away")) == [
      "They can work out your mark in Physics from their active codes, though none of those shows it.",
    ]
    expect tab.count(css("dialog")) == 0
  })
}

test "a page that's out of date asks about a join in place of making it" with scenarios, test_tabs {
  play(() => {
    var scene = Scene()
    tab = scene.cast.an.open_tab("/codes")
    tab.set_network(:late_request(2s), only: "/_calls/codes/rename")
    rename_in(tab, "Vietel", "Viettel")
    scene.make("viettel", marks_in([:literature]))
    wait(10s)
    expect scene.listing().size == 4
    expect tab.is_visible("Your other recipients have just changed. Check the name, and try again.")
    tab.click("Save the name")
    expect tab.is_visible("Join “Vietel” with “viettel”?")
  })
}

test "a join whose reply is lost is made once, with no error" with scenarios, test_tabs {
  play(() => {
    scene = Scene()
    tab = scene.cast.an.open_tab("/codes")
    rename_in(tab, "Vietel", "ftu")
    tab.set_network(:lost_reply(1), only: "/_calls/codes/rename")
    tab.click("Join them")
    wait(45s)
    expect listed_in(tab) == scene.spelled_out(["ftu: DCA", "{ftu_in_full}: B"])
    expect tab.count(css("dialog, [role=alert]:not(:empty)")) == 0
  })
}
