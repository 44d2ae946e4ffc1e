// Asks the family to confirm each birth whose due date has come.
import locale
import ../family
import ../rules/form { Form }
import ./person_form { PersonForm }

pub view BirthsToConfirm() {
  var open_form: Form? = none

  fn close() {
    @open_form = none
    Window.focus("heading")  // The button that opened the form may have gone.
  }

  for baby in family.home.people if baby.plans.is_due and baby.born <= family.today {
    <div class="birth">
      <p class="alert warning" role="status">
        <span>
          "{baby.name}’s due date was {locale.date(baby.born, :long)}. Please confirm the birth date and gender."
        </span>
        <button
          class="small"
          aria-label="Confirm {baby.name}’s birth"
          on.click={@open_form = Form { ..Form.correcting(baby), is_due: false }}
        >
          "Confirm"
        </button>
      </p>
    </div>
  }
  if @open_form is some(start) { <PersonForm start={start} on.close={close()}/> }
}
