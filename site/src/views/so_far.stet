import ../family
import ../rules/plan { plan_on }
import ../words
import ./house { House }

// The house beside the questions, which follows each answer as it's given.
pub view SoFar() {
  live plan = plan_on(family.home, family.today)

  <aside class="so-far" aria-label="Your home so far">
    <House plan={@plan} day={family.today}/>
    <p role="status">
      if @plan.bedrooms() == 0 {
        "Your bedrooms will appear here as you answer."
      } else {
        "{words.bedrooms(@plan.bedrooms())} so far"
      }
    </p>
  </aside>
}
