// The household being interviewed, which is kept in this browser, and today's date.
import locale
import storage
import time { Date }
import ./rules/examples { Example }
import ./rules/form { Form }
import ./rules/household { Household }
import ./rules/people { Care, Schedule, alternate_weeks }
import ./rules/together

const storage_key = "household"

live saved = storage.slot(storage_key, Household())
pub live home = @saved.value
pub live is_save_damaged = @saved.is_unreadable

// Even while nobody is listed, the browser may hold names in a damaged save, or in a copy of one.
pub live has_something_to_erase = @saved.found is not none or @is_save_damaged

pub var today = local_today()

fn local_today() -> Date { locale.local_date(Clock.now()) else time.date(Clock.now()) }

// A page that's left open overnight may wake up on a birthday.
task follow_the_calendar {
  loop {
    await sleep(1m)
    @today = local_today()
  }
}

// The form is checked against the newest save, which this tab may have missed. If it's refused,
// `home` is brought up to date, so that the form can say why.
pub fn save(form: Form) -> Bool {
  day = @today
  @saved.change(it => form.save_in(edit it, day)) catch _ {
    @saved.read_again()
    return false
  }

  true
}

pub fn remove(name: Str) { @saved.change(it => it.remove(name)) }

pub fn set_partner(name: Str, partner: Text?) {
  @saved.change(it => if partner is some(other) {
    it.make_couple(name, other)
  } else {
    it.make_single(name)
  })
}

pub fn set_has_two_homes(name: Str, has_two_homes: Bool) {
  @saved.change(it => {
    // Another tab may have chosen the nights already.
    schedule: Schedule = it.find(name)?.custody else alternate_weeks
    it.set_custody(name, if has_two_homes { schedule } else { none })
  })
}

pub fn set_night(name: Str, night: Int, is_here: Bool) {
  @saved.change(it => it.set_night(name, night, is_here))
}

pub fn set_care(name: Str, care: Care) { @saved.change(it => it.set_care(name, care)) }

pub fn set_must_sleep_alone(name: Str, must_sleep_alone: Bool) {
  @saved.change(it => it.set_must_sleep_alone(name, must_sleep_alone))
}

// Returns false unless the newest save has these as two different children who may be chosen.
pub fn keep_together(first: Str, second: Str) -> Bool {
  day = @today
  @saved.change(it => together.keep_together(edit it, first, second, day))
}

pub fn take_back_pair() { @saved.change(it => it.take_back_pair()) }

// Returns false if another tab has listed someone, whom an example must never replace.
pub fn try_example(example: Example) -> Bool {
  day = @today
  @saved.change(it => {
    is_empty = it.people.is_empty()
    if is_empty { it = example.household(day) }
    is_empty
  })
}

// The slot keeps copies of saves that it couldn't wholly read, under keys such as
// "household.unread". Removing a key works even when there's no room left to save.
pub fn erase() {
  for key in Storage.keys(:local) {
    if key.cut('.').0 == storage_key { _ = Storage.set(:local, key, none) }
  }

  @saved.read_again()

  // Anyone who is still listed couldn't be saved, and is only in memory.
  if not @home.people.is_empty() { @saved.set(Household()) }
}
