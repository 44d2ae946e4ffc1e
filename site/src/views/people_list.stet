import icons { Icon }
import widgets/dialog
import ../family
import ../rules/form { Form }
import ../rules/people { Person }
import ../words
import ./badges { Initials }
import ./person_form { PersonForm }

pub view PeopleList() {
  var open_form: Form? = none

  <ul class="people" aria-label="People" tabindex="-1">
    for person in family.home.people {
      <PersonRow person={person} on.correct={@open_form = value}/>
    }
  </ul>
  <button
    class="add-person"
    class.primary={family.home.people.is_empty()}
    on.click={@open_form = Form {}}
  >
    <Icon name={icons.plus}/>"Add a person"
  </button>
  if @open_form is some(start) {
    <PersonForm start={start} on.close={@open_form = none}/>
  }
}

view PersonRow(person: Person, on.correct: Form) {
  <li>
    <Initials name={person.name}/>
    <div>
      <strong>{person.name}</strong>
      <small>"{words.describe(person, family.today)} · {words.birth(person, family.today)}"</small>
      if words.moves(person, family.today) is some(moves) { <small>{moves}</small> }
    </div>
    <button
      class="ghost icon"
      aria-label="Edit {person.name}"
      on.click={on.correct(Form.correcting(person))}
    >
      <Icon name={icons.pencil}/>
    </button>
    <button class="ghost icon" aria-label="Remove {person.name}" on.click={remove(person.name)}>
      <Icon name={icons.trash_2}/>
    </button>
  </li>
}

action remove(name: Text) {
  skip if running

  if await dialog.confirm(
    "Remove {name}?",
    detail: "Your answers about {name} will go too.",
    accept: "Remove",
    is_destructive: true,
  ) {
    family.remove(name)
  }
}
