// Who may share a bedroom, under the policy of the invented Alder Vale Housing Authority.
import time { Date }
import ./ages { Stage, age_on, stage_on }
import ./people { Person, are_partners }

// A person as the policy sees them on one day.
pub data Sleeper { person: Person, stage: Stage }

pub fn sleeper_on(person: Person, day: Date) -> Sleeper {
  Sleeper { person, stage: stage_on(person.born, day) }
}

// Why two people may share, or may not.
pub table Verdict   | is_allowed: Bool {
  couple            | true
  both_young        | true
  same_gender       | true
  medical_need      | false
  not_a_couple      | false
  different_genders | false
  gender_not_known  | false
  too_far_apart     | false
}

type Genders = same | different | not_known

pub fn judge(a: Sleeper, b: Sleeper) -> Verdict {
  if a.person.must_sleep_alone or b.person.must_sleep_alone { return :medical_need }

  genders: Genders = match (a.person.gender, b.person.gender) {
    (some(first), some(second)) => if first == second { :same } else { :different }
    else => :not_known
  }

  (older, younger) = if Int(a.stage) >= Int(b.stage) {
    (a.stage, b.stage)
  } else {
    (b.stage, a.stage)
  }

  verdict_for(older, younger, genders, are_partners(a.person, b.person))
}

// An unknown gender comes last, so that it's blamed only where knowing it could let a pair share.
table verdict_for(older: Stage, younger: Stage, genders: Genders, is_couple: Bool) -> Verdict {
  :adult                       | :adult       | _          | true => :couple
  :adult                       | _            | _          | _    => :not_a_couple
  :preschooler or :young_child | _            | _          | _    => :both_young
  _                            | _            | :different | _    => :different_genders
  :teenager                    | :preschooler | _          | _    => :too_far_apart
  _                            | _            | :not_known | _    => :gender_not_known
  _                            | _            | :same      | _    => :same_gender
}

pub fn may_share(a: Sleeper, b: Sleeper) -> Bool { judge(a, b).is_allowed }

// These say what no family may ever be asked to do, in years and without the table above.
pub proof fn sharing_does_no_harm(a: Person, b: Person, day: Date) {
  require may_share(sleeper_on(a, day), sleeper_on(b, day))

  claim may_share(sleeper_on(b, day), sleeper_on(a, day))
  claim not a.must_sleep_alone
  claim if age_on(a.born, day) >= 18 { age_on(b.born, day) >= 18 and a.partner == b.name }
  claim if 10 <= age_on(a.born, day) < 18 { a.gender is not none and a.gender == b.gender }
  claim if age_on(a.born, day) >= 13 { age_on(b.born, day) >= 5 }
}

// A policy that refused every pair would do no harm either, so these say who has to be allowed.
pub proof fn sharing_is_allowed_as_written(older: Person, younger: Person, day: Date) {
  require not older.must_sleep_alone, not younger.must_sleep_alone, older.born <= younger.born

  spec is_allowed = may_share(sleeper_on(older, day), sleeper_on(younger, day))
  spec older_age = age_on(older.born, day)
  spec younger_age = age_on(younger.born, day)
  spec is_same_gender = older.gender is not none and older.gender == younger.gender

  claim if younger_age >= 18 and are_partners(older, younger) { is_allowed }
  claim if older_age < 10 { is_allowed }
  claim if is_same_gender and older_age < 13 { is_allowed }
  claim if is_same_gender and older_age < 18 and younger_age >= 5 { is_allowed }
}

// A verdict is given to the family as a reason, so each has to say something true of the pair.
pub proof fn verdicts_are_true(a: Person, b: Person, day: Date) {
  spec older_age = max(age_on(a.born, day), age_on(b.born, day))
  spec younger_age = min(age_on(a.born, day), age_on(b.born, day))
  spec is_same_gender = a.gender is not none and a.gender == b.gender
  spec are_known = a.gender is not none and b.gender is not none
  spec is_couple = younger_age >= 18 and a.partner == b.name and b.partner == a.name

  claim match judge(sleeper_on(a, day), sleeper_on(b, day)) {
    :couple => is_couple
    :both_young => older_age < 10
    :same_gender => older_age < 18 and is_same_gender
    :medical_need => a.must_sleep_alone or b.must_sleep_alone
    :not_a_couple => older_age >= 18 and not is_couple
    :different_genders => 10 <= older_age < 18 and are_known and not is_same_gender
    :gender_not_known =>
      10 <= older_age < 18 and not are_known and (older_age < 13 or younger_age >= 5)
    :too_far_apart => 13 <= older_age < 18 and younger_age < 5
  }
}
