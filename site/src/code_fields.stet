// The parts of the form for a new code.
import text_search
import widgets/combobox
import ../../share/marks { Marks, Subject }
import ../../share/terms { Detail }
import ./choices { Group, Kind }
import ./transcript { SubjectName }

// The warning goes by the recipient's name, so this offers those that were used before.
pub view RecipientField(edit name: Text, earlier: List<Text>) {
  <div class="stack tight">
    <label for="recipient">"Who is it for?"</label>
    <combobox.Combobox
      id="recipient"
      placeholder="A college or an employer"
      text={@name}
      options={earlier.filter(other => text_search.contains(other, @name))}
      no_options=""
      on.input={@name = value}
      on.pick={@name = value}
    >
      view row(option) { {option} }
    </combobox.Combobox>
    <small class="muted">
      "Use the same name each time, so we can warn you if your codes add up to more."
    </small>
  </div>
}

pub view KindField(edit kind: Kind) {
  <fieldset>
    <legend>"What should it show?"</legend>
    <div class="tiles">
      for option in Kind.all {
        <label class="tile">
          <input
            type="radio"
            name="kind"
            aria-label={option.title}
            checked={@kind == option}
            on.change={@kind = option}
          />
          <span>{option.title}<small class="second-line">{option.hint}</small></span>
        </label>
      }
    </div>
  </fieldset>
}

pub view SubjectsField(edit chosen: Set<Subject>, own: Marks) {
  live groups = Group.all.filter(group => group.subjects.all(subject => own.has(subject)))

  <fieldset>
    <legend>"In which subjects?"</legend>
    <div class="tiles roomy">
      for entry in marks.listed(own) {
        <label class="tile">
          <input
            type="checkbox"
            aria-label={entry.subject.title}
            checked={@chosen.has(entry.subject)}
            on.change={
              if checked { @chosen.add(entry.subject) } else { @chosen.swap_remove(entry.subject) }
            }
          />
          <SubjectName subject={entry.subject}/>
          <span class="number muted end">"{entry.mark}"</span>
        </label>
      }
    </div>
    if not @groups.is_empty() {
      <div class="row">
        <small class="muted">"Or pick a group:"</small>
        for group in @groups {
          subjects = Set.of(group.subjects)
          <button
            type="button"
            class="small"
            aria-pressed={@chosen == subjects}
            on.click={@chosen = subjects}
          >
            {group.title}
          </button>
        }
      </div>
    }
  </fieldset>
}

pub view DetailsField(edit chosen: Set<Detail>) {
  <fieldset>
    <legend>"How should it identify you?"</legend>
    <div class="tiles">
      for detail in Detail.all {
        <label class="tile">
          <input
            type="checkbox"
            checked={@chosen.has(detail)}
            on.change={if checked { @chosen.add(detail) } else { @chosen.swap_remove(detail) }}
          />
          {title_of(detail)}
        </label>
      }
    </div>
  </fieldset>
}

table title_of(detail: Detail) -> Str {
  :name   => "Name"
  :born   => "Date of birth"
  :number => "Candidate no."
}
