// The forms in which an officer enters a record, regrades it or corrects it.
import editing { Draft }
import router
import widgets/toasts
import ../../share/details { Details }
import ../../share/marks { Marks, TypedMarks, Subject }
import ../../src/register { NewRecord }
import ./layout { Field }

pub view NewRecordForm() {
  var draft = Draft<NewRecord>.blank().preset((edit new) => new.sheet.set(marks.to_typed(Map())))

  <form
    class="card broad"
    edits={edit @draft}
    key={1}
    on.submit={
      id = await Server.register.add(form)
      router.push("/candidates/{id}")
    }
  >
    <DetailsFields details={edit @draft.details}/>
    <h2>"Marks"</h2>
    <MarkFields lines={edit @draft.sheet}/>
    <footer>
      <button type="button" on.click={router.push("/candidates")}>"Cancel"</button>
      <button class="primary">"Save the record"</button>
    </footer>
  </form>
}

pub view RegradeForm(id: Text, current: Marks, on.close) {
  var draft = Draft.of(marks.to_typed(current))

  <form
    edits={edit @draft}
    key={id}
    on.submit={
      await Server.register.regrade(id, form)
      toasts.show("The regrade is saved.", kind: :success)
      on.close()
    }
  >
    <MarkFields lines={edit @draft}/>
    <Field label="Reason, which the candidate will see" name="reason" autocomplete="off"/>
    <footer>
      <button type="button" on.click={on.close()}>"Cancel"</button>
      <button class="primary">"Save the regrade"</button>
    </footer>
  </form>
}

pub view CorrectionForm(id: Text, current: Details, on.close) {
  var draft = Draft.of(current)

  <form
    edits={edit @draft}
    key={id}
    on.submit={
      await Server.register.correct(id, form)
      on.close()
    }
  >
    <DetailsFields details={edit @draft}/>
    <p class="muted">
      "The candidate will see what you change. A new email address hands the record to its owner, and withdraws any codes."
    </p>
    <footer>
      <button type="button" on.click={on.close()}>"Cancel"</button>
      <button class="primary">"Save the details"</button>
    </footer>
  </form>
}

view DetailsFields(edit details: Draft<Details>) {
  <div class="fields">
    <Field label="Full name" value={edit @details.name} autocomplete="off"/>
    <Field label="Candidate number" value={edit @details.number} inputmode="numeric"/>
    <Field label="Date of birth" type="date" value={edit @details.born}/>
    <Field
      label="Email they sign in with"
      type="email"
      value={edit @details.email}
      autocomplete="off"
    />
  </div>
}

// `marks.to_typed` gives a line for each subject, in order.
view MarkFields(edit lines: Draft<TypedMarks>) {
  <p class="muted">"Type 8.25 or 8,25. Leave a subject blank if they didn't sit it."</p>
  <div class="fields short">
    for i, subject in Subject.all if i < @lines.size key i {
      <Field
        label={subject.title}
        value={edit @lines[i].typed}
        inputmode="decimal"
        autocomplete="off"
      />
    }
  </div>
}
