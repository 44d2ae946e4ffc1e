// Why someone has a bedroom to themselves.
import time { Date }
import ./house { house_on, sleepers_on }
import ./household { Household }
import ./pairing { Room, beds_for, beds_in, is_arrangement, no_singles_may_share }
import ./people { are_partners }
import ./policy { Sleeper, Verdict, judge, may_share }

part proofs/reasons

// Other children in the home, for all of whom the verdict is the same.
pub data Candidates { verdict: Verdict, names: List<Text> }

pub type Reason =
  | medical_need
  | partner_sleeps_alone(Text)
  | partner_is_under_18(Text)  // Only adults are asked, but the device's date can go back.
  | single_adult
  | only_child
  | no_child_is_free(List<Candidates>)  // Any who are allowed have a roommate already.

// What each reason says of someone who is alone in one of these rooms.
pub spec fn is_true(reason: Reason, only: Sleeper, everyone: [Sleeper], rooms: [Room]) -> Bool {
  match reason {
    :medical_need => only.person.must_sleep_alone
    :partner_sleeps_alone(name) => only.stage == :adult
      and only.person.partner == name
      and any other in everyone { other.person.name == name and other.person.must_sleep_alone }
    :partner_is_under_18(name) => only.stage == :adult
      and only.person.partner == name
      and any other in everyone { other.person.name == name and other.stage != :adult }
    :single_adult => only.stage == :adult
      and every other in everyone { only.person.partner != other.person.name }
    :only_child => only.stage != :adult
      and every other in everyone { other == only or other.stage == :adult }
    :no_child_is_free(groups) => only.stage != :adult
      and not groups.is_empty()
      and lists_the_other_children(groups, only, everyone)
      and every other in everyone {
        if other != only and may_share(only, other) { has_roommate(rooms, other) }
      }
  }
}

// Each of the other children is named under their own verdict, and nobody else is named.
spec fn lists_the_other_children(groups: [Candidates], only: Sleeper, everyone: [Sleeper]) -> Bool {
  (every other in everyone {
    other == only or other.stage == :adult or any group in groups { is_listed(other, group, only) }
  })
    and every group in groups {
      not group.names.is_empty() and every name in group.names {
        any other in everyone {
          other.person.name == name
            and other != only
            and other.stage != :adult
            and is_listed(other, group, only)
        }
      }
    }
}

spec fn is_listed(other: Sleeper, group: Candidates, only: Sleeper) -> Bool {
  group.names.has(other.person.name) and group.verdict == judge(only, other)
}

spec fn has_roommate(rooms: [Room], sleeper: Sleeper) -> Bool {
  any room in rooms { room is :shared(_, _) and beds_in(room, sleeper) > 0 }
}

pub proof fn every_unshared_room_has_a_true_reason(home: Household, day: Date, only: Sleeper) {
  spec rooms = house_on(home, day).rooms
  spec everyone = sleepers_on(home, day)

  require rooms.has(:single(only))

  claim is_true(why_alone(only, everyone), only, everyone, rooms)

  sleepers_are_a_household(home, day)
  reason_is_true(only, everyone, rooms)
}

pub fn why_alone(sleeper: Sleeper, everyone: [Sleeper]) -> Reason {
  if sleeper.person.must_sleep_alone { return :medical_need }
  if sleeper.stage == :adult {
    partner = everyone.first_where(other => are_partners(sleeper.person, other.person))
      else return :single_adult
    if partner.stage != :adult { return :partner_is_under_18(partner.person.name) }
    return :partner_sleeps_alone(partner.person.name)
  }

  children = everyone.filter(other => other.stage != :adult and other != sleeper)
  if children.is_empty() { return :only_child }
  :no_child_is_free(group_by_verdict(sleeper, children))
}

fn group_by_verdict(sleeper: Sleeper, others: [Sleeper]) -> List<Candidates> {
  claim every other in others {
    any group in result { is_listed(other, group, sleeper) }
  }

  claim every group in result {
    not group.names.is_empty() and every name in group.names {
      any other in others {
        other.person.name == name and is_listed(other, group, sleeper)
      }
    }
  }

  var groups = List<Candidates>()
  for verdict in Verdict.all {
    names: List<Text> =
      others.filter(other => judge(sleeper, other) == verdict).map(other => other.person.name)
    if not names.is_empty() { groups.push(Candidates { verdict, names: names.sorted() }) }
  }

  groups
}
