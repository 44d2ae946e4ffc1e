// The policy's wording, and the grounds that a sentence gives when it cites a rule.
import ../rules/people { Person }
import ../rules/policy { Sleeper, Verdict, judge }
import ../words

pub table Rule   | title: Str          | wording: Str {
  fewest_rooms   | "Two to a room"     | "A bedroom sleeps one or two people. You qualify for the fewest bedrooms that these rules allow."
  adults         | "Adults"            | "From 18, a person shares only with their partner. Married and unmarried couples are treated alike."
  under_ten      | "Children under 10" | "Any two children who are both under 10 may share."
  from_ten       | "Children from 10"  | "A child who is 10 or older shares only with a child of the same gender."
  teenagers      | "Teenagers"         | "A child who is 13 or older never shares with a child under 5."
  sleeping_alone | "Sleeping alone"    | "Anyone with a medical need or a disability that calls for it sleeps alone, whatever the other rules say."
  two_homes      | "Two homes"         | "A child with two homes is counted if they sleep here at least 7 nights in 14. Turning 18 doesn’t change that."
  caregivers     | "Caregivers"        | "A household gets one more bedroom if anyone who is counted needs a caregiver overnight at least 3 nights a week. Caregivers take turns in that room."
  birthdays      | "Birthdays"         | "A new age counts from the birthday itself. For someone born on February 29, that’s March 1 in other years."
  moves          | "Moving in and out" | "A person lives here from the day they move in, up to the day before they move out. These rules apply on each day to those who live here that day. A couple shares only while both do, and the caregiver’s room comes and goes with those who need it."
  babies         | "A baby on the way" | "A baby is counted from the due date, which serves as the date of birth until the birth is confirmed. A child whose gender isn’t known yet shares only by rule 3, and never by rule 4."
  applicant      | "An adult at home"  | "A household needs an adult who lives here full time. No count is given from the first day without one."
}

pub fn Rule.number(self) -> Int { Int(self) + 1 }

pub data Explanation { text: Text, rule: Rule }

pub fn Explanation.new(text: Str, rule: Rule) -> Explanation { Explanation { text, rule } }

// The words that follow "because" in a sentence, and the rule that they come from.
pub data Grounds { text: Text, rule: Rule }

pub fn Grounds.new(text: Str, rule: Rule) -> Grounds { Grounds { text, rule } }

pub fn because(statement: Str, grounds: Grounds) -> Explanation {
  Explanation("{statement} because {grounds.text}.", grounds.rule)
}

table rule_for(verdict: Verdict) -> Rule {
  :couple or :not_a_couple           => :adults
  :both_young                        => :under_ten
  :same_gender or :different_genders => :from_ten
  :gender_not_known                  => :babies
  :too_far_apart                     => :teenagers
  :medical_need                      => :sleeping_alone
}

// The people are those whom the verdict is about.
pub fn grounds_for(verdict: Verdict, people: [Person]) -> Grounds {
  text: Text = match verdict {
    :couple => "they’re a couple"
    :both_young => "they’re both under 10"
    :same_gender => "they’re children of the same gender"
    :medical_need => "of a need to sleep alone"
    :not_a_couple => "an adult shares only with a partner"
    :different_genders => "from 10, children share only with the same gender"
    :too_far_apart => "a teenager never shares with a child under 5"
    :gender_not_known => {
      whose = people.filter(it => it.gender is none).map(it => "{it.name}’s").sorted()
      "{words.clause(whose, "gender isn’t", "genders aren’t")} known yet"
    }
  }

  Grounds { text, rule: rule_for(verdict) }
}

pub fn grounds_for_sharing(a: Sleeper, b: Sleeper) -> Grounds {
  grounds_for(judge(a, b), [a.person, b.person])
}
