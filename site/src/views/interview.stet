// The frame of the interview: its steps, the current question, and the way on.
import icons { Icon }
import ../family
import ../progress
import ../rules/applicant { has_applicant, is_left_without_adult }
import ../rules/interview { asked_about }
import ./people_list { PeopleList }
import ./questions { Caregivers, Couples, Custody, Sleeping }
import ./so_far { SampleHouse, SoFar }
import ./welcome { Examples }

pub view StepList() {
  if progress.steps.size == 1 { return }
  <nav class="steps" aria-label="Steps">
    for step in progress.steps {
      <button
        class="plain"
        aria-current={if step == progress.step { "step" }}
        on.click={progress.go_to(step)}
      >
        <span>{step.title}</span>
      </button>
    }
  </nav>
}

pub view Interview() {
  live is_new = family.home.people.is_empty()

  <main class="interview">
    <section class="question">
      if @is_new and family.is_save_damaged {
        <p class="alert warning" role="alert">
          "The answers that were saved in this browser can’t be read. Please enter them again."
        </p>
      } else if @is_new {
        <p class="promise">
          "Find your bedroom count, the reasons for it, and when it will change."
        </p>
      }
      <Question/>
      <WayOn key={progress.step}/>
      if @is_new { <Examples/> }
    </section>
    if @is_new { <SampleHouse/> } else { <SoFar/> }
  </main>
}

view Question() {
  live asked = asked_about(progress.step, family.home, family.today)

  match progress.step {
    :people => {
      <Heading title="Who lives in your home?">
        "Start with yourself. Include children who stay only part of the time, but leave out hired "
        "caregivers. We’ll ask about them later. You can also add a baby on the way, or "
        "someone who will move in."
      </Heading>
      <PeopleList/>
    }
    :couples => {
      <Heading title="Are any of the adults a couple?">
        "A couple shares a bedroom, whether they’re married or not. Every other adult gets their own."
      </Heading>
      <Couples adults={@asked}/>
    }
    :custody => {
      <Heading title="Does a child have two homes?">
        "With shared custody, a child is counted if they sleep here at least half of the nights. "
        "That goes for a grown child too. If everyone lives here full time, just continue."
      </Heading>
      <Custody people={@asked}/>
    }
    :caregivers => {
      <Heading title="Does a caregiver stay overnight?">
        "This means someone you haven’t listed, who stays because of an illness or a disability. "
        "From three nights a week, they need a bedroom."
      </Heading>
      <Caregivers people={@asked}/>
    }
    :sleeping => {
      <Heading title="Does anyone need to sleep alone?">
        "This is for a medical need or a disability, such as equipment that fills the room. "
        "We ask only about people who might otherwise share."
      </Heading>
      <Sleeping people={@asked}/>
    }
    :answer => {}  // The answer has a screen of its own.
  }
}

view Heading(title: Str, children: view()) {
  <h1 id="heading" tabindex="-1">{title}</h1>
  <p class="lead">children()</p>
}

view WayOn() {
  if not family.home.people.is_empty() and not has_applicant(family.home, family.today) {
    <p class="alert">
      if is_left_without_adult(family.home, family.today) {
        "The answer needs an adult who lives here now, full time. Add one, or check the move dates."
      } else {
        "To go on, add an adult who lives here full time."
      }
    </p>
  }
  if progress.steps.size == 1 { return }
  <div class="way-on">
    if progress.previous is some(previous) {
      <button class="ghost" on.click={progress.go_to(previous)}>
        <Icon name={icons.arrow_left}/>"Back"
      </button>
    }
    if progress.next is some(next) {
      <button class="primary" on.click={progress.go_to(next)}>
        if next == :answer { "See your bedrooms" } else { "Continue" }
        <Icon name={icons.arrow_right}/>
      </button>
    }
  </div>
}
