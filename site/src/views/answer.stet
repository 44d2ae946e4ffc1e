// The end of the interview: the count, one arrangement, and the reason for each room.
import icons { Icon }
import locale
import time { Date }
import ../family
import ../printer { Printer }
import ../progress
import ../rules/forecast { Forecast, forecast_from, has_event_on }
import ../rules/together { is_choice_offered }
import ../words
import ./chart { Chart }
import ./dolls_house { Absences, DollsHouse, NextParting, TooFewNights }
import ./entries { EntryList }
import ./pair_choice { PairChoice }
import ./policy_sheet { RuleList }

pub view Answer() {
  var picked: Date? = none

  live forecast = forecast_from(family.home, family.today)
  live is_steady = @forecast.entries.is_empty() and @forecast.end is none
  live has_plans = @forecast.end is not none
    or @forecast.entries.any(entry => has_event_on(family.home, entry.day))
  live day = if @picked is some(picked)
      and picked > family.today
      and not @forecast.has_ended_by(picked) {
    picked
  } else {
    family.today
  }

  fn show_rooms_on(date: Date?) {
    @picked = date
    Window.scroll_into_view("arrangement")
    Window.focus("rooms-heading")
  }

  <main class="answer">
    <Headline bedrooms={@forecast.now}/>
    if not @is_steady {
      <Chart forecast={@forecast} today={family.today} day={@day} on.pick={@picked = value}/>
    }
    <Arrangement forecast={@forecast} day={@day} on.back={show_rooms_on(none)}/>
    <section class="future">
      <h2>
        if @has_plans {
          "What your plans and birthdays will change"
        } else {
          "When birthdays will change it"
        }
      </h2>
      if @is_steady {
        <p class="steady">
          "No birthday will change your count. It stays at {words.bedrooms(@forecast.now)}."
        </p>
      } else {
        <EntryList forecast={@forecast} day={@day} on.pick={show_rooms_on(value)}/>
      }
      <p class="muted">
        if @has_plans {
          "This assumes that people come and go only as planned, and that your answers stay the same."
        } else {
          "This assumes that nobody moves in or out, and that your answers stay the same."
        }
      </p>
    </section>
    <section class="print-only">
      <h2>"The bedroom policy"</h2>
      <RuleList/>
    </section>
  </main>
}

view Headline(bedrooms: Int) {
  live counted = family.home.people.count(person => person.is_counted_on(family.today))

  <header class="headline">
    <div>
      <h1 id="heading" tabindex="-1">"You qualify for " <em>{words.bedrooms(bedrooms)}</em></h1>
      <p class="lead">
        "That’s for a household of {@counted}, as of {locale.date(family.today, :long)}."
      </p>
    </div>
    <div class="row screen-only">
      <button on.click={progress.go_to(:people)}>
        <Icon name={icons.pencil}/>"Change answers"
      </button>
      <button on.click={Printer.print()}><Icon name={icons.printer}/>"Print"</button>
    </div>
  </header>
}

view Arrangement(forecast: Forecast, day: Date, on.back) {
  <section class="arrangement" id="arrangement">
    <header>
      <h2 id="rooms-heading" tabindex="-1">
        if day == family.today {
          "Your rooms today"
        } else {
          "Your rooms on {locale.date(day, :long)}"
        }
      </h2>
      if day != family.today {
        <button class="small screen-only" on.click={on.back()}>"Back to today"</button>
      }
    </header>
    <DollsHouse home={family.home} day={day} is_explained={true}/>
    <NextParting home={family.home} day={day} forecast={forecast}/>
    <Absences home={family.home} day={day}/>
    <TooFewNights home={family.home} day={day}/>
    <p class="muted">"This is one arrangement. Others may be allowed, but none has fewer rooms."</p>
    if is_choice_offered(family.home, family.today) { <PairChoice/> }
  </section>
}
