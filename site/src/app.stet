import icons { Icon }
import widgets/dialog
import ./progress
import ./views/answer { Answer }
import ./views/interview { Interview, StepList }
import ./views/policy_sheet { PolicySheet }

view Page() {
  <header class="masthead">
    <Icon name={icons.bed_double}/>
    <p><strong>"How Many Bedrooms"</strong><small>"Alder Vale Housing Authority"</small></p>
    <button class="ghost" on.click={policy_sheet.open(none)}>
      <Icon name={icons.book_open}/><span>"The policy"</span>
    </button>
  </header>
  <StepList/>
  if progress.step == :answer { <Answer/> } else { <Interview/> }
  <footer class="small-print">
    "Alder Vale and its policy are invented, so a real housing authority may count differently. "
    "Your answers are saved in this browser, and are never sent anywhere."
  </footer>
  <PolicySheet/>
  <dialog.ConfirmDialog/>
}
