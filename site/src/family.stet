// The household being interviewed, which is kept in this browser, and today's date.
import locale
import storage
import time { Date }
import ./rules/entry { Entry }
import ./rules/household { Household }

live saved = storage.slot("household", Household())
pub live home = @saved.value
pub var today = local_today()

fn local_today() -> Date { locale.local_date(Clock.now()) else time.date(Clock.now()) }

// A page that's left open overnight may wake up on a birthday.
task follow_the_calendar {
  loop {
    await sleep(1m)
    @today = local_today()
  }
}

pub fn save(entry: Entry) {
  day = @today
  @saved.change(it => entry.save_in(edit it, day))
}

pub fn remove(name: Str) { @saved.change(it => it.remove(name)) }
