// The household being interviewed, which is kept in this browser, and today's date.
import locale
import storage
import time { Date }
import ./rules/entry { Entry }
import ./rules/examples { Example }
import ./rules/household { Household }
import ./rules/people { Care, Schedule, alternate_weeks }

live saved = storage.slot("household", Household())
pub live home = @saved.value
pub var today = local_today()

fn local_today() -> Date { locale.local_date(Clock.now()) else time.date(Clock.now()) }

// A page that's left open overnight may wake up on a birthday.
task follow_the_calendar {
  loop {
    await sleep(1m)
    @today = local_today()
  }
}

pub fn save(entry: Entry) {
  day = @today
  @saved.change(it => entry.save_in(edit it, day))
}

pub fn remove(name: Str) { @saved.change(it => it.remove(name)) }

pub fn set_partner(name: Str, partner: Text?) {
  @saved.change(it => if partner is some(other) {
    it.make_couple(name, other)
  } else {
    it.make_single(name)
  })
}

pub fn set_has_two_homes(name: Str, has_two_homes: Bool) {
  custody: Schedule? = if has_two_homes { alternate_weeks } else { none }
  @saved.change(it => it.set_custody(name, custody))
}

pub fn set_night(name: Str, night: Int, is_here: Bool) {
  @saved.change(it => {
    var schedule = it.find(name)?.custody else return
    schedule[night] = is_here
    it.set_custody(name, schedule)
  })
}

pub fn set_care(name: Str, care: Care) { @saved.change(it => it.set_care(name, care)) }

pub fn set_must_sleep_alone(name: Str, must_sleep_alone: Bool) {
  @saved.change(it => it.set_must_sleep_alone(name, must_sleep_alone))
}

pub fn try_example(example: Example) { @saved.set(example.household(@today)) }

pub fn erase() { @saved.set(Household()) }
