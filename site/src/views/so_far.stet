import ../family
import ../rules/plan { bedrooms_on }
import ../words
import ./house { Absences, House }

// The house beside the questions, which follows each answer as it's given.
pub view SoFar() {
  live count = bedrooms_on(family.home, family.today)

  <aside class="so-far" aria-label="Your home so far">
    <House home={family.home} day={family.today}/>
    <p role="status">"{words.bedrooms(@count)} so far"</p>
    <Absences home={family.home} day={family.today}/>
  </aside>
}
