// What a code says. The recipient and the candidate's preview get the same card.
import icons { Icon }
import locale
import ../../share/marks { Points }
import ../../share/question { Answer, Question }
import ../../share/terms { Statement }
import ./transcript { SubjectName }
import ./wording

pub view StatementCard(statement: Statement, is_compact: Bool = false) {
  <article class="stack statement" class.card={not is_compact} class.compact={is_compact}>
    <p class="eyebrow"><Icon name={icons.badge_check}/>"From the results office"</p>
    <Identity statement={statement}/>
    if not statement.corrected.is_empty() {
      <p class="alert warning">
        <Icon name={icons.user_pen}/>
        "The office has corrected the {wording.detail_list(statement.corrected)} since the code was made."
      </p>
    }
    if statement.is_changed {
      <p class="alert warning">
        <Icon name={icons.refresh_cw}/>
        "A regrade has changed this answer since the code was made. This is the current one."
      </p>
    }
    <div class="answer"><AnswerBody question={statement.question} answer={statement.answer}/></div>
    <small class="muted provenance">
      "The candidate made this code on {locale.date(statement.made_on)}."
      if statement.last_day is some(day) { " Works through {locale.date(day)}." }
    </small>

    // The candidate can type anything here, so it's set apart, and nothing of the office's follows.
    <div class="recipient">
      <small class="muted">"Who it's for, in the candidate's own words:"</small>
      <p>{statement.recipient}</p>
    </div>
  </article>
}

view Identity(statement: Statement) {
  Statement { name, born, number, .. } = statement

  <div class="identity">
    if name is some(full_name) { <h2>{full_name}</h2> }
    if born is some(day) { <p>"Born {locale.date(day)}"</p> }
    if number is some(digits) { <p>"Candidate no. {digits}"</p> }
    if name is none and born is none and number is none {
      <p>"This code doesn't say whose result it is."</p>
    }
  </div>
}

view AnswerBody(question: Question, answer: Answer) {
  match answer {
    :marks(shown) => <ul class="list">
      for i, mark in shown key i {
        <li>
          <SubjectName subject={question.subjects[i]}/><strong class="figure end">"{mark}"</strong>
        </li>
      }
    </ul>
    :total(total) => <div>
      <p><strong class="figure large">"{total}"</strong>" out of {10 * question.subjects.size}"</p>
      <p class="muted">{wording.sum_of(question.subjects)}</p>
    </div>
    :reaches(is_reached) => if question.extent is :threshold(least) {
      <ThresholdAnswer is_reached={is_reached} least={least}/>
      <p class="muted">{wording.sum_of(question.subjects)}</p>
    }
    :incomplete => <p>
      "There's no answer, since the office has removed a mark that this code covers."
    </p>
  }
}

view ThresholdAnswer(is_reached: Bool, least: Points) {
  if is_reached {
    <p class="verdict success"><Icon name={icons.circle_check}/>"Reaches {least}"</p>
  } else {
    <p class="verdict"><Icon name={icons.circle_minus}/>"Doesn't reach {least}"</p>
  }
}
