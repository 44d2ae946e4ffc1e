import icons { Icon }
import site
import widgets/dialog
import ./family
import ./printer { BrowserPrinter, Printer }
import ./progress
import ./views/answer { Answer }
import ./views/births { BirthsToConfirm }
import ./views/interview { Interview, StepList }
import ./views/policy_sheet { PolicySheet }

with Printer = BrowserPrinter {}

const config = site.Config { base: "./" }

// Neither of these can be undone, so no handler does them without asking.
claim before family.erase() { dialog.confirm returned true }
claim before family.remove(_) { dialog.confirm returned true }

action start_over() {
  skip if running

  is_sure = await dialog.confirm(
    "Start over?",
    detail: "This erases everyone you’ve listed, and all of your answers.",
    accept: "Erase",
    is_destructive: true,
  )
  if is_sure {
    family.erase()
    progress.go_to(:people)
  }
}

view Page() {
  <header class="masthead">
    <Icon name={icons.bed_double}/>
    <p><strong>"How Many Bedrooms"</strong><small>"Alder Vale Housing Authority"</small></p>
    <button class="ghost" on.click={policy_sheet.open(none)}>
      <Icon name={icons.book_open}/><span>"The policy"</span>
    </button>
    if family.has_something_to_erase {
      <button class="ghost" on.click={start_over()}>
        <Icon name={icons.rotate_ccw}/><span>"Start over"</span>
      </button>
    }
  </header>
  <StepList/>
  <BirthsToConfirm/>
  if progress.step == :answer { <Answer/> } else { <Interview/> }
  <footer class="small-print">
    "Alder Vale and its policy are invented, so a real housing authority may count differently. "
    "Your answers are saved in this browser, and are never sent anywhere."
  </footer>
  <PolicySheet/>
  <dialog.ConfirmDialog/>
}
