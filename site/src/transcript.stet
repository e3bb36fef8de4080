// A record, as both its candidate and an officer see it.
import locale
import ../../share/details { Details }
import ../../share/marks { Mark, Subject }
import ../../src/history { DetailsChange, Regrade, Transcript }

pub view RecordHeading(details: Details) {
  <hgroup>
    <h1>{details.name}</h1>
    <p>"No. {details.number} · Born {locale.date(details.born)} · {details.email}"</p>
  </hgroup>
}

pub view MarksAndHistory(transcript: Transcript) {
  <div class="halves">
    <section class="stack">
      <h2>"Marks"</h2>
      <ul class="list marks">
        for entry in marks.listed(transcript.marks) {
          <li>
            <SubjectName subject={entry.subject}/>
            <span class="bar"><span style.width="{F64(entry.mark) * 10.0}%"></span></span>
            <strong class="figure">"{entry.mark}"</strong>
          </li>
        }
      </ul>
    </section>
    <section class="stack">
      <h2>"Regrades"</h2>
      if transcript.regrades.is_empty() { <p>"No mark has been regraded."</p> }
      for i, regrade in transcript.regrades key i { <RegradeEntry regrade={regrade}/> }
      <small class="muted">"First entered on {locale.moment_date(transcript.entered_at)}"</small>
    </section>
  </div>
  if not transcript.corrections.is_empty() {
    <section class="stack">
      <h2>"Corrections"</h2>
      for i, change in transcript.corrections key i { <CorrectionEntry change={change}/> }
    </section>
  }
}

pub view SubjectName(subject: Subject) {
  <span class="subject">
    {subject.title}
    <small class="second-line" lang="vi">{subject.vietnamese}</small>
  </span>
}

view RegradeEntry(regrade: Regrade) {
  <div class="regrade">
    for change in regrade.changes {
      <p class="change">"{change.subject.title}: {or_none(change.was)} → {or_none(change.now)}"</p>
    }
    <p>{regrade.reason}</p>
    <small class="muted">"{regrade.officer}, {locale.moment_date(regrade.at)}"</small>
  </div>
}

fn or_none(mark: Mark?) -> Text { mark.map(it => "{it}") else "no mark" }

view CorrectionEntry(change: DetailsChange) {
  DetailsChange { was, now, officer, at } = change

  <div class="correction">
    if was.name != now.name { <p class="change">"Name: {was.name} → {now.name}"</p> }
    if was.number != now.number {
      <p class="change">"Candidate number: {was.number} → {now.number}"</p>
    }
    if was.born != now.born {
      <p class="change">"Date of birth: {locale.date(was.born)} → {locale.date(now.born)}"</p>
    }
    if was.email != now.email {
      <p class="change">"Email address: {was.email} → {now.email}"</p>
    }
    <small class="muted">"{officer}, {locale.date_time(at)}"</small>
  </div>
}
