import ../family
import ../rules/interview { is_left_without_adult }
import ../rules/plan { bedrooms_on }
import ../words
import ./house { Absences, House }

// The house beside the questions, which follows each answer as it's given.
pub view SoFar() {
  live count = bedrooms_on(family.home, family.today)

  <aside class="so-far" aria-label="Your home so far">
    if is_left_without_adult(family.home, family.today) {
      <p role="status">"There’s no count for today."</p>
    } else {
      <House home={family.home} day={family.today}/>
      <p role="status">"{words.bedrooms(@count)} so far"</p>
    }
    <Absences home={family.home} day={family.today}/>
  </aside>
}
