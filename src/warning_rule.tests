// Plays long random histories on the server, beside a model of what each recipient has written
// down. The model shares no code with the answers or the warning. Its numbers are in hundredths.
import random
import server/scenarios { wait }
import ../share/marks { Points }
import ../share/question { Answer, Extent }
import ./cast { Cast, look_up, renaming, share, terms_for }
import ./codes { OwnCode }
import ./main { play }

const subjects: List<Subject> = [:math, :literature, :physics, :chemistry]

// The ways in which each recipient's name is typed. The last is only used in a rename.
const names: List<List<Text>> = [["Đại học Huế", "dai hoc hue"], ["FPT", "F.P.T."], ["HU", "hu"]]

// Some marks, of which a recipient knows the sum.
type Sum = List<(Subject, Int)>

data ModelCode {
  real: OwnCode,
  made_for: Int,
  recipient: Int,  // the one that it's listed under
  question: Question,
  first_answer: Answer,
  ends_today: Bool,
  is_active: Bool = true,
  is_changed: Bool = false,
}

data Model {
  marks: Map<Subject, Int>,
  codes: List<ModelCode> = [],
  notes: List<Set<Sum>> = [Set(), Set(), Set()],  // by recipient
  new_names: Map<Int, Text> = Map(),              // by recipient
}

test "answers, flags, warnings and notices agree with a model of the recipients" (seed: u16)
    with scenarios {
  set_time_limit(5m)
  play_history(seed, renames: false)
}

test "they still do when recipients are renamed and joined, and so does the list" (seed: u16)
    with scenarios {
  set_time_limit(5m)
  play_history(seed, renames: true)
}

fn play_history(seed: u16, renames: Bool = false) {
  play(() => {
    cast = Cast()
    cast.regrade("math 5 literature 5 physics 5 chemistry 5")
    var model = Model { marks: Map.of(subjects, subject => (subject, 500)) }
    var draw = random.new(seed)
    for _ in 0..30 {
      match draw.below(10) {
        0..=3 => model.share(cast, edit draw)
        4..=6 => model.regrade(cast, subjects[draw.below(4)], 4 + draw.below(4))
        7 | 8 => model.withdraw(cast, edit draw)
        else => model.pass_a_day()
      }

      model.look_at_every_code()
      if renames and draw.below(3) == 0 { model.rename(cast, edit draw) }
      model.read_the_list(cast)
      model.read_the_notices(cast)
    }
  })
}

fn Model.share(edit self, cast: Cast, edit draw: random.Rng) {
  var chosen = List<Subject>()
  for subject in subjects {
    if @marks.has(subject) and draw.below(2) == 0 { chosen.push(subject) }
  }

  if chosen.is_empty() { return }

  // Marks are whole points here, so this threshold can't pin one down.
  threshold = Points.units(500 * chosen.size + 50)
  extent: Extent = match draw.below(6) {
    0 => :threshold(threshold)
    1..=4 if chosen.size > 1 => :total
    else => :marks
  }

  question = Question { subjects: chosen, extent }
  (recipient, ends_today) = (if draw.below(4) == 0 { 1 } else { 0 }, draw.below(3) == 0)
  terms = Terms {
    ..terms_for(question, names[recipient][draw.below(2)]),
    last_day: if ends_today { office_time.today(Clock.now()) } else { none },
  }

  warned = cast.an.send(Server.codes.preview(terms)).exposures.map(exposure => exposure.subject)
  expect @given_away(recipient, question).filter(subject => not warned.has(subject)) == []
  if not @codes.any(code => code.recipient == recipient or code.made_for == recipient) {
    expect warned == []
  }

  real = share(cast.an, terms, accepting: warned)
  @codes.push(ModelCode {
    real,
    made_for: recipient,
    recipient,
    question,
    first_answer: @answer(question),
    ends_today,
  })
}

// Giving a subject the mark that it has already removes it.
fn Model.regrade(edit self, cast: Cast, subject: Subject, points: Int) {
  if @marks.get(subject) != points * 100 {
    cast.regrade("{subject.name} {points}")
    @marks[subject] = points * 100
  } else if @marks.size > 1 {
    cast.remove_mark(subject)
    _ = @marks.swap_remove(subject)
  }
}

fn Model.withdraw(edit self, cast: Cast, edit draw: random.Rng) {
  if @codes.is_empty() { return }
  edit code = @codes[draw.below(@codes.size)]
  cast.an.send(Server.codes.withdraw(code.real.id))
  code.is_active = false
}

// The old name is then free, for a recipient who has been told nothing.
fn Model.rename(edit self, cast: Cast, edit draw: random.Rng) {
  if @codes.is_empty() { return }
  (from, to) = (@codes[draw.below(@codes.size)].recipient, draw.below(3))
  name = names[to][draw.below(2)]
  joining = if to == from { none } else { @heading(to) }
  _ = cast.an.send(renaming(cast.an, @heading(from) else never, name, joining))

  for edit code in @codes {
    if code.recipient == from { code.recipient = to }
  }

  for sum in replace(edit @notes[from], Set()) { @notes[to].add(sum) }
  _ = @new_names.swap_remove(from)
  @new_names[to] = name
}

fn Model.heading(self, recipient: Int) -> Text? {
  newest = try @codes.last_where(code => code.recipient == recipient)
  @new_names.get(recipient) else newest.real.statement.recipient
}

fn Model.read_the_list(self, cast: Cast) {
  var expected = Map<Text, List<(Text, Text)>>()
  for code in @codes.reversed() {
    name = @new_names.get(code.recipient) else code.real.statement.recipient
    expected.get_or_insert(@heading(code.recipient) else never, []).push((code.real.id, name))
    expect cast.an.send(Server.codes.one(code.real.id)).recipient == name
  }

  groups = cast.an.send(Server.codes.by_recipient())
  expect groups.map(group => copy group.name) == expected.keys()
  expect groups.map(group => group.codes.map(code => (copy code.id, copy code.recipient)))
    == expected.values()
}

fn Model.pass_a_day(edit self) {
  wait(24h)
  for edit code in @codes {
    if code.ends_today { code.is_active = false }
  }
}

fn Model.look_at_every_code(edit self) {
  for i in 0..@codes.size {
    (code, reply) = (copy @codes[i], look_up(@codes[i].real))
    if not code.is_active {
      expect reply is none
      continue
    }

    expect reply?.recipient == code.real.statement.recipient
    answer = @answer(code.question)
    if answer != code.first_answer { @codes[i].is_changed = true }
    expect reply?.answer == answer and reply?.is_changed == @codes[i].is_changed
    for sum in @sums_told(code.question) { @notes[code.recipient].add(sum) }
  }
}

fn Model.read_the_notices(self, cast: Cast) {
  groups = cast.an.send(Server.codes.by_recipient())
  for code in @codes {
    group = groups.first_where(it => it.codes.any(listed => listed.id == code.real.id)) else never
    notice = @notice(code.recipient)
    expect group.given_away == notice

    added = @notice(code.recipient, without: code.real.id).filter(it => not notice.has(it))
    expect group.codes.first_where(it => it.id == code.real.id)?.left_if_withdrawn == added
    expect cast.an.send(Server.codes.one(code.real.id)).left_if_withdrawn == added
  }
}

// The marks that follow from what a recipient can look up today, and that they aren't shown.
fn Model.notice(self, recipient: Int, without: Str = "") -> List<Subject> {
  told = @codes
    .filter(code => code.recipient == recipient and code.is_active and code.real.id != without)
    .flat_map(code => @sums_told(code.question))

  subjects.filter(subject => {
    @marks.get(subject) is some(mark)
      and follows((subject, mark), told)
      and not told.has(List.filled(1, (subject, mark)))
  })
}

fn Model.answer(self, question: Question) -> Answer {
  shown = question.subjects.filter_map(subject => @marks.get(subject))
  if shown.size < question.subjects.size { return :incomplete }
  match question.extent {
    :marks => :marks(shown.map(mark => Points.units(mark)))
    :total => :total(Points.units(shown.sum()))
    :threshold(least) => :reaches(shown.sum() >= least.units)
  }
}

fn Model.sums_told(self, question: Question) -> List<Sum> {
  if @answer(question) is :incomplete { return [] }
  whole: Sum = question.subjects.map(subject => (subject, @marks[subject]))
  match question.extent {
    :marks => whole.map(mark => List.filled(1, mark))
    :total => [whole]
    :threshold(_) => []
  }
}

// The subjects in which this question would tell the recipient a mark that no code shows them.
fn Model.given_away(self, recipient: Int, question: Question) -> List<Subject> {
  var before = List<Sum>()
  for sum in @notes[recipient] { before.push(sum) }
  after = before + @sums_told(question)
  on_show = @sums_told(question)
    + @codes
      .filter(code => code.recipient == recipient and code.is_active)
      .flat_map(code => @sums_told(code.question))

  after
    .flat_map(sum => copy sum)
    .filter(mark => follows(mark, after) and not follows(mark, before))
    .map(mark => mark.0)
    .filter(subject => not on_show.any(sum => sum.size == 1 and sum[0].0 == subject))
}

// A mark follows from some sums if being told it too adds nothing.
fn follows(mark: (Subject, Int), sums: [Sum]) -> Bool {
  rank(sums + [List.filled(1, mark)]) == rank(sums)
}

// How many of the sums are independent, by Gram-Schmidt.
fn rank(sums: [Sum]) -> Int {
  var axes = List<Map<(Subject, Int), F64>>()
  for sum in sums {
    var rest = Map.of(sum, mark => (mark, 1.0))
    for axis in axes {
      overlap = dot(rest, axis) / dot(axis, axis)
      for mark, weight in axis { rest.get_or_insert(mark, 0.0) -= overlap * weight }
    }

    if dot(rest, rest) > 1e-9 { axes.push(rest) }
  }

  axes.size
}

fn dot(one: Map<(Subject, Int), F64>, other: Map<(Subject, Int), F64>) -> F64 {
  var product = 0.0
  for mark, weight in one { product += weight * (other.get(mark) else 0.0) }
  product
}
