import widgets/dialog
import ../family
import ../rules/form { Field, Form, TypedMove }
import ../rules/people { Gender }
import ../words
import ./choice { Choice }
import ./problem { Problem }

// The control that gets the focus when a field has a problem.
table id_of(field: Field) -> Str {
  :name     => "name"
  :born     => "born"
  :gender   => "gender-girl"
  :move_in  => "move-in"
  :move_out => "move-out"
}

// A click outside doesn't close this, so that it can't lose a half-filled form.
pub view PersonForm(start: Form, on.close) {
  var form = copy start
  var has_tried = false

  live title = match start.original {
    some(baby) if baby.plans.is_due and not start.is_due => "Confirm {baby.name}’s birth"
    some(person) => "Edit {person.name}"
    none => "Add a person"
  }

  live problems = if @has_tried {
    @form.problems(family.home, family.today)
  } else {
    Map<Field, Text>()
  }

  fn submit() {
    if family.save(@form) { return on.close() }
    @has_tried = true
    if @problems.keys().first() is some(field) { Window.focus(id_of(field)) }
  }

  <dialog.AlertDialog aria-label={@title} on.close={on.close()}>
    <form novalidate on.submit={submit()}>
      <h2>{@title}</h2>
      <div class="field">
        <label for="name">"Name"</label>
        <input
          id="name"
          autofocus
          autocomplete="off"
          value={edit @form.name}
          aria-invalid={@problems.has(:name)}
        />
        <Problem text={@problems.get(:name)}/>
      </div>
      <label><input type="checkbox" checked={edit @form.is_due}/>"A baby on the way"</label>
      <div class="field">
        <label for="born">
          if @form.is_due { "Due date" } else { "Date of birth" }
        </label>
        <input
          id="born"
          type="date"
          max={if not @form.is_due { "{family.today}" }}
          value={edit @form.born}
          aria-invalid={@problems.has(:born)}
        />
        <Problem text={@problems.get(:born)}/>
      </div>
      if @form.is_child(family.today) {
        <fieldset class="field">
          <legend>"Gender"</legend>
          <div class="choices">
            for gender in Gender.all {
              <Choice
                label={words.gender_label(gender)}
                name="gender"
                id="gender-{gender.name}"
                checked={@form.gender == gender}
                on.change={@form.gender = gender}
              />
            }
            if @form.is_due {
              <Choice
                label="Not known yet"
                name="gender"
                checked={@form.gender is none}
                on.change={@form.gender = none}
              />
            }
          </div>
          <small class="muted">
            "We ask only about children. It affects who may share from age 10."
          </small>
          <Problem text={@problems.get(:gender)}/>
        </fieldset>
      }
      <MoveField direction="in" move={edit @form.move_in} problem={@problems.get(:move_in)}/>
      <MoveField direction="out" move={edit @form.move_out} problem={@problems.get(:move_out)}/>
      <footer>
        <button type="button" on.click={on.close()}>"Cancel"</button>
        <button class="primary">"Save"</button>
      </footer>
    </form>
  </dialog.AlertDialog>
}

view MoveField(direction: Str, edit move: TypedMove, problem: Text?) {
  <div class="field">
    <label>
      <input type="checkbox" checked={edit @move.is_ticked}/>
      "Moving {direction}, or has moved {direction}"
    </label>
    if @move.is_ticked {
      <label for="move-{direction}">"Move-{direction} date"</label>
      <input
        id="move-{direction}"
        type="date"
        value={edit @move.typed}
        aria-invalid={problem is not none}
      />
      <Problem text={problem}/>
    }
  </div>
}
