// The lines that say why a chosen pair aren't together, or when they will have to part.
import locale
import time { Date }
import ../rules/household { Household }
import ../rules/people { Event, Person }
import ../rules/together { Obstacle, Parting, why_apart }
import ../words
import ./rule_book { Explanation, Grounds, Rule, because, grounds_for }

// Whether a line is about the day that's shown, or about a parting that's still to come.
type Tense = present | future

// Returns none unless the family has chosen a pair whom the house has apart.
pub fn explain_apart(home: Household, day: Date) -> Explanation? {
  claim (result is none) == (why_apart(home, day) is none)

  explain_obstacle(try why_apart(home, day), home, day, :present)
}

pub fn explain_parting(parting: Parting, home: Household) -> Explanation {
  explain_obstacle(parting.obstacle, home, parting.day, :future)
}

fn explain_obstacle(obstacle: Obstacle, home: Household, day: Date, tense: Tense) -> Explanation {
  (a, b) = home.chosen_children() else panic("only a chosen pair has an obstacle")
  grounds = match obstacle {
    :not_counted(children) => grounds_for_no_bed(children, day, tense)
    :not_allowed(verdict) => grounds_for(verdict, [a, b])
    :takes_another_room => {
      sharing = if tense == :present { "that" } else { "keeping them together" }
      Grounds("{sharing} would take more bedrooms than you qualify for", :fewest_rooms)
    }
  }

  names = "{a.name} and {b.name}"
  match tense {
    :present => because("{names} aren’t together", grounds)
    :future => because("{names} will have to part on {locale.date(day, :long)},", grounds)
  }
}

// Someone who isn't away is left out for having too few nights.
table no_bed_wording(away: Event?, tense: Tense) -> (Str, Str, Rule) {
  some(:due)      | _        => ("isn’t here yet", "aren’t here yet", :babies)
  some(:move_in)  | _        => ("isn’t here yet", "aren’t here yet", :moves)
  some(:move_out) | :present => ("has moved out", "have moved out", :moves)
  some(:move_out) | :future  => ("moves out", "move out", :moves)
  none            | _        => ("sleeps here less than half of the nights", "sleep here less than half of the nights", :two_homes)
}

// This cites the rule for the first child.
fn grounds_for_no_bed(children: [Person], day: Date, tense: Tense) -> Grounds {
  var names_by_event = Map<Event?, List<Text>>()
  for child in children {
    names_by_event.get_or_insert(child.why_away_on(day).map(it => it.0), []).push(child.name)
  }

  clauses = names_by_event.map((away, names) => {
    (singular, plural, rule) = no_bed_wording(away, tense)
    Grounds(words.clause(names, singular, plural), rule)
  })

  Grounds(clauses.map(it => "{it.text}").join(" and "), clauses[0].rule)
}
