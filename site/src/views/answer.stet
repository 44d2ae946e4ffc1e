// The end of the interview: the count, one arrangement, and the reason for each room.
import icons { Icon }
import locale
import time { Date }
import ../explanations { Explanation }
import ../family
import ../progress
import ../rules/plan { bedrooms_on }
import ../words
import ./house { House }
import ./policy_sheet { Explained, RuleList }

pub view Answer() {
  <main class="answer">
    <Headline bedrooms={bedrooms_on(family.home, family.today)}/>
    <Arrangement day={family.today}/>
    <section class="print-only">
      <h2>"The bedroom policy"</h2>
      <RuleList/>
    </section>
  </main>
}

view Headline(bedrooms: Int) {
  live counted = family.home.people.count(person => person.is_counted())

  <header class="headline">
    <div>
      <h1 id="heading" tabindex="-1">"You qualify for " <em>{words.bedrooms(bedrooms)}</em></h1>
      <p class="lead">
        "That’s for a household of {@counted}, as of {locale.date(family.today, :long)}."
      </p>
    </div>
    <div class="row screen-only">
      <button on.click={progress.go_to(:people)}>
        <Icon name={icons.pencil}/>"Change answers"
      </button>
      <button on.click={Window.print()}><Icon name={icons.printer}/>"Print"</button>
    </div>
  </header>
}

view Arrangement(day: Date) {
  <section class="arrangement" id="arrangement">
    <header><h2>"One way to fit, today"</h2></header>
    <House home={family.home} day={day} is_explained={true}/>
    for person in family.home.people if not person.is_counted() {
      <div class="not-counted">
        <Explained explanation={Explanation(words.custody(person), :two_homes)}/>
      </div>
    }
    <p class="muted">"Other arrangements may be allowed too, but none has fewer bedrooms."</p>
  </section>
}
