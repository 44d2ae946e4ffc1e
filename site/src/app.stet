import icons { Icon }
import widgets/dialog
import ./views/interview { Interview, StepList }

view Page() {
  <header class="masthead">
    <Icon name={icons.bed_double}/>
    <p><strong>"How Many Bedrooms"</strong><small>"Alder Vale Housing Authority"</small></p>
  </header>
  <StepList/>
  <Interview/>
  <footer class="small-print">
    "Alder Vale and its policy are invented, so a real housing authority may count differently. "
    "Your answers are saved in this browser, and are never sent anywhere."
  </footer>
  <dialog.ConfirmDialog/>
}
