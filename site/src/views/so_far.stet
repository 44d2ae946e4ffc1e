import ../family
import ../rules/applicant { is_left_without_adult }
import ../rules/examples { Example }
import ../rules/house { bedrooms_on }
import ../words
import ./dolls_house { Absences, DollsHouse }

// The house beside the questions, which follows each answer as it's given.
pub view SoFar() {
  live count = bedrooms_on(family.home, family.today)

  <aside class="so-far" aria-label="Your home so far">
    if is_left_without_adult(family.home, family.today) {
      <p role="status">"There’s no count for today."</p>
    } else {
      <DollsHouse home={family.home} day={family.today}/>
      <p role="status">"{words.bedrooms(@count)} so far"</p>
    }
    <Absences home={family.home} day={family.today}/>
  </aside>
}

// This takes its place while nobody is listed.
pub view SampleHouse() {
  <aside class="so-far" aria-label="An example">
    <DollsHouse home={Example.growing.household(family.today)} day={family.today}/>
    <p>"This is how the Okafors fit. Your own home will take shape here as you answer."</p>
  </aside>
}
