// Why someone has a bedroom to themselves.
import ./people { are_partners }
import ./policy { Sleeper, Verdict, judge }

// Other children in the home, for all of whom the verdict is the same.
pub data Candidates { verdict: Verdict, names: List<Text> }

pub type Reason =
  | medical_need
  | partner_sleeps_alone(Text)
  | single_adult
  | only_child
  | no_child_is_free(List<Candidates>)  // Any who are allowed have a roommate already.

pub fn why_alone(sleeper: Sleeper, everyone: [Sleeper]) -> Reason {
  if sleeper.person.must_sleep_alone { return :medical_need }
  if sleeper.stage == :adult {
    partner = everyone.first_where(other => are_partners(sleeper.person, other.person))
      else return :single_adult
    return :partner_sleeps_alone(partner.person.name)
  }

  children = everyone.filter(other => other.stage != :adult and other != sleeper)
  if children.is_empty() { return :only_child }
  :no_child_is_free(group_by_verdict(sleeper, children))
}

fn group_by_verdict(sleeper: Sleeper, others: [Sleeper]) -> List<Candidates> {
  var groups = List<Candidates>()
  for verdict in Verdict.all {
    names: List<Text> =
      others.filter(other => judge(sleeper, other) == verdict).map(other => other.person.name)
    if not names.is_empty() { groups.push(Candidates { verdict, names: names.sorted() }) }
  }

  groups
}
