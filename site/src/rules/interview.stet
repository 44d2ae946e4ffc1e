// Which questions a household is asked, and about whom.
import time { Date }
import ./applicant { can_apply, has_applicant }
import ./household { Household }
import ./people { Person }
import ./policy { may_share, sleeper_on }

pub table Step | title: Str {
  people       | "People"
  couples      | "Couples"
  custody      | "Two homes"
  caregivers   | "Caregivers"
  sleeping     | "Sleeping alone"
  answer       | "Your bedrooms"
}

// An answer that's in force is asked about even if the question has stopped applying, as when
// someone else is removed. Otherwise nobody could take it back.
pub fn is_asked_about(person: Person, step: Step, home: Household, today: Date) -> Bool {
  is_adult = person.is_adult_on(today)
  counts = counts_from(today, person)
  has_peer = home.people.any(
    other => other.name != person.name
      and counts_from(today, other)
      and other.is_adult_on(today) == is_adult
  )
  has_partner =
    home.people.any(other => person.partner == other.name and not other.has_left_by(today))
  might_share = has_partner or (not is_adult and has_peer)

  match step {
    :people | :answer => true
    :couples => person.partner is not none or (counts and is_adult and has_peer)
    :custody => not person.has_left_by(today)
      and (not is_adult or person.custody is not none or might_be_grown_child(person, home, today))
    :caregivers => counts
    :sleeping => counts and (might_share or person.must_sleep_alone)
  }
}

// They're counted today, or will be once they arrive.
fn counts_from(today: Date, person: Person) -> Bool {
  person.has_enough_nights() and not person.has_left_by(today)
}

// Turning 18 doesn't end the rule for two homes, and the interview doesn't ask who raised whom.
fn might_be_grown_child(adult: Person, home: Household, today: Date) -> Bool {
  home.people.any(
    other => other.born < adult.born
      and other.custody is none
      and adult.partner != other.name
      and not other.has_left_by(today)
  )
}

pub fn asked_about(step: Step, home: Household, today: Date) -> List<Person> {
  home.people.filter(person => is_asked_about(person, step, home, today))
}

pub fn steps_for(home: Household, today: Date) -> List<Step> {
  claim result.has(:answer) == any person in home.people { can_apply(person, today) }

  if not has_applicant(home, today) {
    // An adult who has another home may since have given it up.
    might_apply = home.people.any(
      person => person.is_adult_on(today)
        and person.custody is not none
        and not person.has_left_by(today)
    )
    return if might_apply { [:people, :custody] } else { [:people] }
  }

  Step.all.filter(step => not asked_about(step, home, today).is_empty())
}

// The interview has this step, and the step lists this person.
spec fn is_put_to(person: Person, step: Step, home: Household, today: Date) -> Bool {
  steps_for(home, today).has(step) and asked_about(step, home, today).has(person)
}

// Nobody is ever put in a shared room, today or later, without being asked if they can share.
pub proof fn everyone_who_may_share_is_asked(
  home: Household,
  a: Person,
  b: Person,
  today: Date,
  day: Date,
) {
  require has_applicant(home, today), home.people.has(a), home.people.has(b)
  require a.name != b.name, a.is_counted_on(day), b.is_counted_on(day)
  require day >= today, may_share(sleeper_on(a, day), sleeper_on(b, day))
  claim is_put_to(a, :sleeping, home, today)
}

// No couple or caregiver is missed for want of a question, even among those still to come.
pub proof fn everyone_counted_is_asked(
  home: Household,
  a: Person,
  b: Person,
  today: Date,
  day: Date,
) {
  require has_applicant(home, today), home.people.has(a), day >= today, a.is_counted_on(day)

  spec is_peer =
    home.people.has(b) and b.name != a.name and b.is_counted_on(day) and b.is_adult_on(today)
  claim if a.is_adult_on(today) and is_peer { is_put_to(a, :couples, home, today) }
  claim is_put_to(a, :caregivers, home, today)
}

// Whether a child's other home can be recorded doesn't depend on when the family comes to do it.
pub proof fn growing_up_hides_no_other_home(
  home: Household,
  child: Person,
  applicant: Person,
  once: Date,
  today: Date,
) {
  require home.people.has(child), not child.is_adult_on(once), once <= today
  require home.people.has(applicant), applicant.is_adult_on(once), applicant.custody is none
  require child.partner != applicant.name,
    not child.has_left_by(today),
    applicant.lives_here_on(today)
  claim is_put_to(child, :custody, home, today)
}

// An answer that's in force can always be seen and taken back. Until there's an applicant, the only
// ones in force are those that stop an adult from being one. Only a couple outlasts a move out.
pub proof fn answers_can_be_taken_back(home: Household, person: Person, today: Date) {
  require home.people.has(person)

  spec has_answer = has_applicant(home, today)
  spec has_left = person.has_left_by(today)
  spec is_counted = has_answer and person.has_enough_nights() and not has_left

  claim if person.custody is not none
      and not has_left
      and (has_answer or person.is_adult_on(today)) {
    is_put_to(person, :custody, home, today)
  }

  claim if has_answer and person.partner is not none { is_put_to(person, :couples, home, today) }
  claim if is_counted and person.care != :not_needed { is_put_to(person, :caregivers, home, today) }
  claim if is_counted and person.must_sleep_alone { is_put_to(person, :sleeping, home, today) }
}
