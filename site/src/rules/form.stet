// The form on which a person is added or corrected: what has been typed, and whether it can be
// saved.
import time { Date }
import unicode
import ./ages { age_on, birthday, stage_on }
import ./household { Household, follows_name }
import ./people { Gender, Person, Plans }

// Nobody living was born before this, so an earlier year is a slip such as 1019 for 2019.
const earliest_year = 1900

const max_years_to_move = 30
const max_days_to_birth = 300

// A half-typed date reads as none, so the family says separately whether there's a move at all.
pub data TypedMove { is_ticked: Bool = false, typed: Date? = none }

fn TypedMove.of(date: Date?) -> TypedMove { TypedMove { is_ticked: date is not none, typed: date } }

fn TypedMove.date(self) -> Date? {
  if @is_ticked { @typed } else { none }
}

pub data Form {
  original: Person? = none,  // Whoever this corrects, as they were when the form was opened.
  name: Text = "",
  is_due: Bool = false,
  born: Date? = none,
  gender: Gender? = none,
  move_in: TypedMove = TypedMove {},
  move_out: TypedMove = TypedMove {},
}

pub fn Form.correcting(person: Person) -> Form {
  Form {
    original: person,
    name: person.name,
    is_due: person.plans.is_due,
    born: person.born,
    gender: person.gender,
    move_in: TypedMove.of(person.plans.moves_in),
    move_out: TypedMove.of(person.plans.moves_out),
  }
}

// The name that they had, if this corrects someone who is already listed.
fn Form.was(self) -> Text? { @original?.name }

fn Form.plans(self) -> Plans {
  Plans { is_due: @is_due, moves_in: @move_in.date(), moves_out: @move_out.date() }
}

// The fields that can have a problem, from the top of the form down.
pub type Field = name | born | gender | move_in | move_out

pub type InvalidForm {}

const incomplete_date = "Enter the whole date, with a four-digit year."

pub fn Form.tidy_name(self) -> Text { unicode.trim(@name) }

pub fn Form.is_child(self, today: Date) -> Bool {
  claim result == (@is_due or (@born is some(born) and born <= today and age_on(born, today) < 18))

  @is_due or (@born is some(born) and born <= today and stage_on(born, today) != :adult)
}

// The page draws a run of spaces as one, and some characters as nothing, so those can't be what
// tells two people apart.
fn name_key(name: Str) -> Text {
  shown = unicode.split_where(name, unicode.is_default_ignorable).join("")
  unicode.name_key(unicode.words(shown).join(" "))
}

// A form that's out of date says so at its top, in place of any problem with the name.
fn Form.problem_with(self, field: Field, home: Household, today: Date) -> Text? {
  match field {
    :name => @out_of_date_problem(home) else @name_problem(home)
    :born => @birth_problem(home, today)
    :gender => @gender_problem(today)
    :move_in => @move_in.problem(@born, today)
    :move_out => @move_out_problem(today)
  }
}

// The problems are in the order of their fields.
pub fn Form.problems(self, home: Household, today: Date) -> Map<Field, Text> {
  var problems = Map<Field, Text>()
  for field in Field.all {
    if @problem_with(field, home, today) is some(problem) { problems[field] = problem }
  }

  problems
}

// Says what another tab has done to this person that saving the form would undo.
fn Form.out_of_date_problem(self, home: Household) -> Text? {
  original = try @original
  name = original.name
  change = match home.find(name) {
    none => "{name} has been renamed or removed"
    some(saved) if saved.born != original.born or saved.plans != original.plans =>
      "{name}’s dates have been changed"
    some(saved) if saved.gender != original.gender => "{name}’s gender has been changed"
    else => return none
  }

  "{change} in another tab. Cancel, and check the list."
}

fn Form.name_problem(self, home: Household) -> Text? {
  typed = name_key(@tidy_name())
  if typed.is_empty() { return "Enter a name. A first name or a nickname will do." }
  namesake = try home.people.first_where(it => @was() != it.name and name_key(it.name) == typed)
  "{namesake.name} is already listed. If there are two, add an initial or “Jr.”"
}

// A baby who is overdue can be corrected in other ways, without being given a birth.
fn Form.keeps_due_date(self, home: Household) -> Bool {
  home.people.any(it => @was() == it.name and it.plans.is_due and @born == it.born)
}

fn Form.birth_problem(self, home: Household, today: Date) -> Text? {
  born = @born else return incomplete_date
  if @is_due {
    if @keeps_due_date(home) { return none }
    days = time.days_between(today, born)
    if days < 1 {
      return "A due date must be after today. If the baby has been born, untick the box."
    }

    if days > max_days_to_birth {
      return "That’s over {max_days_to_birth} days ahead. Check the date."
    }

    return none
  }

  if born > today {
    return "That date is in the future. If it’s a due date, tick “A baby on the way”."
  }

  if born.year < earliest_year { return "That’s too long ago. Check the year." }
  none
}

fn Form.gender_problem(self, today: Date) -> Text? {
  if @is_child(today) and not @is_due and @gender is none { "Choose one." } else { none }
}

fn TypedMove.problem(self, born: Date?, today: Date) -> Text? {
  if not @is_ticked { return none }
  date = @typed else return "{incomplete_date} If there’s no move, untick the box."
  if born is some(birth) and date < birth { return "A move can’t come before their birth." }
  if birthday(today, max_years_to_move) is some(latest) and date > latest {
    return "That’s over {max_years_to_move} years ahead. Check the year."
  }

  none
}

fn Form.move_out_problem(self, today: Date) -> Text? {
  if @move_out.date() is some(out) {
    if @born is some(born) and out <= born { return "Moving out must be later than their birth." }
    if @move_in.date() is some(first) and out <= first {
      return "Moving out must be later than moving in."
    }
  }

  @move_out.problem(@born, today)
}

spec fn is_in_range(move: TypedMove, born: Date, today: Date) -> Bool {
  not move.is_ticked
    or (move.typed is some(date) and born <= date <= (birthday(today, 30) else date))
}

pub fn Form.is_valid(self, home: Household, today: Date) -> Bool {
  spec typed = name_key(@tidy_name())
  claim result
    == (not typed.is_empty()
      and (every person in home.people { @was() == person.name or name_key(person.name) != typed })
      and (if @original is some(original) {
        any person in home.people {
          (person.name, person.born, person.gender, person.plans)
            == (original.name, original.born, original.gender, original.plans)
        }
      })
      and @born is some(born)
      and (if @is_due {
        1 <= time.days_between(today, born) <= 300
          or any person in home.people { @was() == person.name and person.date_of(:due) == born }
      } else {
        born.year >= 1900 and born <= today and (age_on(born, today) >= 18 or @gender is not none)
      })
      and is_in_range(@move_in, born, today)
      and is_in_range(@move_out, born, today)
      and if @move_out.date() is some(out) { out > (@move_in.date() else born) })

  Field.all.all(field => @problem_with(field, home, today) is none)
}

pub fn Form.save_in(self, edit home: Household, today: Date) fails InvalidForm {
  spec typed = @tidy_name()
  claim succeeds == @is_valid(old home, today)

  // A correction never adds a person.
  claim if fails {
    identical(home, old home)
  } else {
    home.people.size == old home.people.size + Int(@was() is none) and any person in home.people {
      person.name == typed
        and @born == person.born
        and person.gender == (if @is_child(today) { @gender } else { none })
        and person.plans.is_due == @is_due
        and person.plans.moves_in == (if @move_in.is_ticked { @move_in.typed } else { none })
        and person.plans.moves_out == (if @move_out.is_ticked { @move_out.typed } else { none })
    }
  }

  // Everyone else is as they were. A partner follows a new name, but can't be a child's partner.
  claim every i, person in old home.people {
    if succeeds and @was() != person.name {
      if @was() is not none and person.partner == @was() {
        home.people[i] == Person { ..person, partner: if @is_child(today) { none } else { typed } }
      } else {
        home.people[i] == person
      }
    }
  }

  // Someone who is corrected keeps every answer, except that a child has no partner.
  claim every i, person in old home.people {
    if succeeds and @was() == person.name {
      home.people[i].name == typed
        and home.people[i].care == person.care
        and home.people[i].must_sleep_alone == person.must_sleep_alone
        and home.people[i].partner == (if @is_child(today) { none } else { person.partner })
        and home.people[i].custody == person.custody
    }
  }

  // A chosen pair follows a new name, and is never lost.
  claim if succeeds {
    follows_name(@was() else typed, typed, old home.chosen_pair, home.chosen_pair)
  }

  if not @is_valid(home, today) { fail InvalidForm {} }
  name = @tidy_name()
  born = @born else panic("a valid form has a date")
  gender = if @is_child(today) { @gender } else { none }
  if @was() is some(was) {
    home.correct(was, name, born, gender)
    if @is_child(today) { home.make_single(name) }
  } else {
    home.add(name, born, gender)
  }

  home.set_plans(name, @plans())
}

// A save overwrites all but the four answers that save_in keeps. So whatever has been typed, a form
// is saved only if the rest of the person is just as it was shown, and no other tab's work is lost.
pub proof fn a_form_undoes_nothing(shown: Person, typed: Form, home: Household, today: Date) {
  spec form = Form {
    ..Form.correcting(shown),
    name: typed.name,
    is_due: typed.is_due,
    born: typed.born,
    gender: typed.gender,
    move_in: typed.move_in,
    move_out: typed.move_out,
  }

  require form.is_valid(home, today)

  claim home.find(shown.name) is some(saved)
    and saved == Person {
      ..shown,
      partner: saved.partner,
      custody: saved.custody,
      care: saved.care,
      must_sleep_alone: saved.must_sleep_alone,
    }
}
