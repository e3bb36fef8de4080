// Which of a candidate's earlier codes the recipient of a new one may hold. Recipients have no
// accounts, so this goes by their names.
import ../share/marks { Marks }
import ../share/question { Question }
import ../share/terms { Terms, recipient_key }

// One of the candidate's earlier codes. It counts even if it no longer works, since its recipient
// may have written the answer down. `history` has the marks as they stood while it worked.
pub data Earlier { terms: Terms, is_active: Bool, history: List<Marks>, new_name: Text? = none }

// The `certain` codes are under the same heading in My codes as the new one. The `doubtful` ones
// are under other headings that a rename has linked with it, so its recipient may hold any choice
// of them.
pub data Holdings { certain: List<Earlier>, doubtful: List<Earlier> }

pub fn of(new: Terms, codes: [Earlier]) -> Holdings {
  certain = under_same_heading(new, codes)
  doubtful = linked_to(new, codes).filter(code => not certain.has(code))
  Holdings { certain, doubtful }
}

fn under_same_heading(new: Terms, codes: [Earlier]) -> List<Earlier> {
  claim identical(result, codes.filter(code => has_same_heading(new, code.terms, code.new_name)))

  key = recipient_key(new.recipient)
  var theirs = List<Earlier>()
  for code in codes {
    if recipient_key(code.new_name else code.terms.recipient) == key { theirs.push(code) }
  }

  theirs
}

// The certain codes and the doubtful ones together. A renamed code's old name may have been its
// recipient's or someone else's, so it's linked to the new name, and links are followed both ways.
fn linked_to(new: Terms, codes: [Earlier]) -> List<Earlier> {
  claim every code in codes {
    if any link in codes {
      may_be_for(new, link.terms, link.new_name, code.terms, code.new_name)
    } {
      any kept in result { identical(kept, code) }
    }
  }

  links = codes.map(code => {
    (recipient_key(code.terms.recipient), recipient_key(code.new_name else code.terms.recipient))
  })

  keys = reached_from(recipient_key(new.recipient), links)
  prove every code in codes {
    keys.has(recipient_key(code.terms.recipient))
      == keys.has(recipient_key(code.new_name else code.terms.recipient))
  }

  prove every code in codes {
    if any link in codes {
      may_be_for(new, link.terms, link.new_name, code.terms, code.new_name)
    } {
      keys.has(recipient_key(code.terms.recipient))
    }
  }

  codes.filter(code => keys.has(recipient_key(code.terms.recipient)))
}

fn reached_from(first: Str, links: [(Text, Text)]) -> Set<Text> {
  claim result.has(first)
  claim every link in links { result.has(link.0) == result.has(link.1) }

  var reached = Set<Text>()
  reached.add(first)
  while links.find_where(link => reached.has(link.0) != reached.has(link.1)) is some(at) {
    invariant reached.has(first)

    reached.add(links[at].0)
    reached.add(links[at].1)
  }

  reached
}

// All that the recipient may have been told, even by a code that has ended.
pub fn questions_given(new: Terms, codes: [Earlier]) -> List<Question> {
  claim every code in codes {
    if any link in codes {
      may_be_for(new, link.terms, link.new_name, code.terms, code.new_name)
    } {
      any asked in result { identical(asked, code.terms.question) }
    }
  }

  linked_to(new, codes).map(code => code.terms.question)
}

// What they can certainly look up today.
pub fn questions_answered(new: Terms, codes: [Earlier], current: Marks) -> List<Question> {
  claim every asked in result {
    any code in codes {
      identical(code.terms.question, asked)
        and has_same_heading(new, code.terms, code.new_name)
        and code.is_active
        and every chosen in asked.subjects { current.has(chosen) }
    }
  }

  under_same_heading(new, codes)
    .filter(code => code.is_active and code.terms.question.subjects.all(it => current.has(it)))
    .map(code => code.terms.question)
}

// ## What the claims mean
// These are kept apart from the code above, so that one slip can't change both.

spec fn are_same(one: Str, other: Str) -> Bool {
  recipient_key(one) returns _
    and recipient_key(other) returns _
    and recipient_key(one) == recipient_key(other)
}

pub spec fn has_same_heading(new: Terms, terms: Terms, new_name: Text?) -> Bool {
  are_same(new.recipient, new_name else terms.recipient)
}

// Whether a code was made for this name, or has it now.
spec fn goes_by(name: Str, terms: Terms, new_name: Text?) -> Bool {
  are_same(name, terms.recipient) or are_same(name, new_name else terms.recipient)
}

// Whether a code shares a name with `link`, which goes by the new code's. It may be `link` itself.
pub spec fn may_be_for(
  new: Terms,
  link: Terms,
  link_name: Text?,
  terms: Terms,
  new_name: Text?,
) -> Bool {
  goes_by(new.recipient, link, link_name)
    and (goes_by(link.recipient, terms, new_name)
      or goes_by(link_name else link.recipient, terms, new_name))
}
