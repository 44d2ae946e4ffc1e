import icons { Icon }
import widgets/dialog
import ./views/people_list { PeopleList }
import ./views/so_far { SoFar }

view Page() {
  <header class="masthead">
    <Icon name={icons.bed_double}/>
    <p><strong>"How Many Bedrooms"</strong><small>"Alder Vale Housing Authority"</small></p>
  </header>
  <main class="interview">
    <section class="question">
      <h1>"Who lives in your home?"</h1>
      <PeopleList/>
    </section>
    <SoFar/>
  </main>
  <footer class="small-print">
    "Alder Vale and its policy are invented, so a real housing authority may count differently. "
    "Your answers are saved in this browser, and are never sent anywhere."
  </footer>
  <dialog.ConfirmDialog/>
}
