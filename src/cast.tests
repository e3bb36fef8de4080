// What the scenes share: an officer, a candidate called An, and the calls that they make. Accounts
// come from account.tests and people.tests.
import calls { Edit, ExportCall }
import email { Email }
import test_tabs { BrowserTab, css }
import time
import server/scenarios { TestClient, anonymous }
import ../share/details { Details }
import ../share/marks { TypedMarks, Subject, marks_of, typed_marks_of }
import ../share/question { Question }
import ../share/samples { usual_marks }
import ../share/terms { Statement, Terms }
import ./account { joined, signed_in }
import ./codes { OwnCode, RecipientCodes }
import ./register { NewRecord }
import ./state
import ./visitors

// An has Mathematics 8.40, Literature 6.75, Physics 7.85 and Chemistry 7.75, so the total of
// `sciences` is 24.00.
pub data Cast { office: TestClient, an: TestClient, record: Text }

pub fn Cast.new() -> Cast {
  office = signed_in("admin")
  record = office.send(adding("Lê Văn An", "01000001"))
  Cast { office, an: joined("an"), record }
}

pub fn Cast.regrading(self, written: Str) -> ExportCall<TypedMarks> {
  regrading(@office, @record, written)
}

pub fn Cast.regrade(self, written: Str) { _ = @office.send(@regrading(written)) }

pub fn Cast.remove_mark(self, subject: Subject) {
  current = copy @office.send(Server.register.record(@record)).marks
  var fewer = copy current
  _ = fewer.swap_remove(subject)
  removal = Edit.of(marks.to_typed(current), marks.to_typed(fewer))
  _ = @office.send(Server.register.regrade(@record, removal, "Entered by mistake"))
}

pub fn Cast.correcting(self, alter: fn(edit Details)) -> ExportCall<Details> {
  current = copy @office.send(Server.register.record(@record)).details
  var details = copy current
  alter(edit details)
  Server.register.correct(@record, Edit.of(current, details))
}

pub fn Cast.correct(self, alter: fn(edit Details)) { _ = @office.send(@correcting(alter)) }

// Gives the record the address of `joined(name)`.
pub fn Cast.hand_to(self, name: Str) {
  @correct(details => { details.email = details_of(name, details.number).email })
}

// ## Records

// The address is made from the given name, so "Lê Văn An" belongs to `joined("an")`.
pub fn details_of(name: Str, number: Str) -> Details {
  email = Email.read("{state.name_order(name).0}@example.com") else never
  Details { name, number, born: time.Date.of(2008, 5, 14) else never, email }
}

pub fn adding(name: Str, number: Str, written: Str = usual_marks) -> ExportCall<Text> {
  Server.register.add(NewRecord {
    details: details_of(name, number),
    sheet: typed_marks_of(written),
  })
}

// The call that changes the written marks, and leaves the rest as they are now.
pub fn regrading(office: TestClient, id: Str, written: Str) -> ExportCall<TypedMarks> {
  current = copy office.send(Server.register.record(id)).marks
  var changed = copy current
  for subject, mark in marks_of(written) { changed[subject] = mark }
  Server.register.regrade(id, Edit.of(marks.to_typed(current), marks.to_typed(changed)), "Appeal")
}

// ## Codes

pub const usual_recipient = "Đại học Huế"

pub fn terms_for(question: Question, recipient: Str = usual_recipient) -> Terms {
  Terms { recipient, question, details: Set.of([:name]), last_day: none }
}

// Makes a code. It fails if it would give away a mark that isn't among those in `accepting`.
pub fn share(candidate: TestClient, terms: Terms, accepting: [Subject] = []) -> OwnCode {
  candidate.send(Server.codes.one(candidate.send(Server.codes.make(terms, accepting))))
}

pub fn codes_of(candidate: TestClient) -> List<OwnCode> {
  candidate.send(Server.codes.by_recipient()).flat_map(recipient => copy recipient.codes)
}

pub fn recipient_named(candidate: TestClient, name: Str) -> RecipientCodes {
  candidate.send(Server.codes.by_recipient()).first_where(it => it.name == name) else never
}

// `joining` is the heading of the recipient that the candidate agrees to join it with.
pub fn renaming(
  candidate: TestClient,
  name: Str,
  new_name: Str,
  joining: Str? = none,
) -> ExportCall<Text> {
  other_id = joining.map(other => copy recipient_named(candidate, other).id)
  Server.codes.rename(recipient_named(candidate, name).id, other_id, Edit.of(name, new_name))
}

pub fn look_up(code: OwnCode) -> Statement? { anonymous().send(Server.visitors.look_up(code.text)) }

pub fn reply_to(code: Str) -> Text {
  copy anonymous().post_call(Server.visitors.look_up(code)).body
}

// ## Through the page

// Opens the form, and chooses the group A00.
pub fn begin_code(candidate: TestClient, recipient: Str, kind: Str) -> BrowserTab {
  tab = candidate.open_tab("/")
  tab.click("Share a result")
  tab.type("Who is it for?", recipient)
  tab.click(kind)
  tab.click("A00")
  tab
}

// Whether the page, or a dialog or a list over it, has text that's cut off or has to be scrolled
// to.
pub fn runs_off(tab: BrowserTab) -> Bool {
  tab.overflows_horizontally(css("html, main, dialog, h1, h2, p, [role=listbox], [role=option]"))
}
