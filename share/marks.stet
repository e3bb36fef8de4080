// The subjects of Vietnam's high school graduation exam, and their marks.

pub table Subject  | title: Str          | short_title: Str | vietnamese: Str {
  math             | "Mathematics"       | "Math"           | "Toán"
  literature       | "Literature"        | "Lit"            | "Ngữ văn"
  foreign_language | "Foreign language"  | "Lang"           | "Ngoại ngữ"
  physics          | "Physics"           | "Phys"           | "Vật lí"
  chemistry        | "Chemistry"         | "Chem"           | "Hóa học"
  biology          | "Biology"           | "Bio"            | "Sinh học"
  history          | "History"           | "Hist"           | "Lịch sử"
  geography        | "Geography"         | "Geo"            | "Địa lí"
  economics        | "Economics and law" | "Econ"           | "Kinh tế và pháp luật"
  informatics      | "Informatics"       | "Info"           | "Tin học"
  technology       | "Technology"        | "Tech"           | "Công nghệ"
}

// Points are a whole number of hundredths, so adding them never rounds.
pub type Points = Decimal(2)

pub const top_mark: Points = 10

pub type Mark = Points where 0 <= it <= top_mark

// A subject that the candidate didn't sit has no entry, which isn't the same as a mark of 0.
pub type Marks = Map<Subject, Mark>

// Reads "8.25", or "8,25" as it's written in Vietnam. "8.255" is refused, and not rounded.
pub fn read_points(typed: Str) -> Points? {
  if not typed.trim().bytes.all(byte => byte is '0'..='9' | '.' | ',') { return none }
  Points.read(typed.trim().replace(",", "."))
}

pub fn read_mark(typed: Str) -> Mark? { Mark.of(try read_points(typed)) }

// ## Marks as an officer types them

// It's blank for a subject that wasn't sat.
pub type TypedMark = Text
  where it.is_blank() or read_mark(it) is not none, "Enter 0 to 10, with at most two decimals."

pub data TypedLine { key subject: Subject, typed: TypedMark }
pub type TypedMarks = List<TypedLine>

pub fn to_typed(marks: Marks) -> TypedMarks {
  Subject.all.map(subject => TypedLine {
    subject,
    typed: marks.get(subject).map(mark => "{mark}") else "",
  })
}

pub fn from_typed(lines: [TypedLine]) -> Marks {
  var marks: Marks = Map()
  for line in lines {
    if read_mark(line.typed) is some(mark) { marks[line.subject] = mark }
  }

  marks
}

// ## Marks as they're listed

pub data SubjectMark { key subject: Subject, mark: Mark }

// Always in the order of the table above.
pub fn listed(marks: Marks) -> List<SubjectMark> {
  Subject.all.filter_map(subject => marks.get(subject).map(mark => SubjectMark { subject, mark }))
}
