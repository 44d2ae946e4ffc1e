// The lines that say why a chosen pair aren't together, or when they will have to part.
import locale
import time { Date }
import ../rules/household { Household }
import ../rules/people { Event, Person }
import ../rules/together { Parting, why_apart }
import ../words
import ./rule_book { Explanation, Rule, grounds_for, rule_for }

// Returns none unless the family has chosen a pair whom the house has apart.
pub fn explain_apart(home: Household, day: Date) -> Explanation? {
  claim (result is none) == (why_apart(home, day) is none)

  (a, b) = try home.chosen_children()
  why = match try why_apart(home, day) {
    :not_counted(children) => grounds_for_no_bed(children, day)
    :not_allowed(verdict) => Explanation(grounds_for(verdict, [a, b]), rule_for(verdict))
    :takes_another_room =>
      Explanation("that would take more bedrooms than you qualify for", :fewest_rooms)
  }

  Explanation("{a.name} and {b.name} aren’t together because {why.text}.", why.rule)
}

pub fn explain_parting(parting: Parting, home: Household) -> Explanation {
  (a, b) = home.chosen_children() else panic("only a chosen pair has a parting")
  why = match parting.obstacle {
    :not_counted(children) =>
      Explanation(words.clause(children.map(it => "{it.name}"), "moves out", "move out"), :moves)
    :not_allowed(verdict) => Explanation(grounds_for(verdict, [a, b]), rule_for(verdict))
    :takes_another_room => Explanation(
      "keeping them together would take more bedrooms than you qualify for",
      :fewest_rooms,
    )
  }

  date = locale.date(parting.day, :long)
  Explanation("{a.name} and {b.name} will have to part on {date}, because {why.text}.", why.rule)
}

// Someone who isn't away is left out for having too few nights.
table no_bed_wording(away: Event?) -> (Str, Str, Rule) {
  some(:due)      => ("isn’t here yet", "aren’t here yet", :babies)
  some(:move_in)  => ("isn’t here yet", "aren’t here yet", :moves)
  some(:move_out) => ("has moved out", "have moved out", :moves)
  none            => ("sleeps here less than half of the nights", "sleep here less than half of the nights", :two_homes)
}

// This follows "because", and cites the rule for the first child.
fn grounds_for_no_bed(children: [Person], day: Date) -> Explanation {
  var names_by_cause = Map<Event?, List<Text>>()
  for child in children {
    names_by_cause.get_or_insert(child.why_away_on(day).map(it => it.0), []).push(child.name)
  }

  clauses = names_by_cause.map((away, names) => {
    (singular, plural, rule) = no_bed_wording(away)
    Explanation(words.clause(names, singular, plural), rule)
  })

  Explanation(clauses.map(it => "{it.text}").join(" and "), clauses[0].rule)
}
