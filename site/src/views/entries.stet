// The forecast's entries, each with what happens on its day and why that matters.
import locale
import time { Date }
import ../explanations/entry {
  entry_title, explain_apart_in_entry, explain_cause, explain_end, explain_events,
}
import ../family
import ../rules/causes { causes_of }
import ../rules/forecast { Entry, Forecast }
import ../words
import ./policy_sheet { Explained }

pub view EntryList(forecast: Forecast, day: Date, on.pick: Date) {
  live latest = forecast.entries.last_where(entry => entry.day <= day)?.day

  <ol class="entries">
    for entry in forecast.entries {
      <li aria-current={if @latest == entry.day { "date" }}>
        <EntryCard entry={entry} on.pick={on.pick(entry.day)}/>
      </li>
    }
    if forecast.end is some(end) {
      <li><EndCard day={end} last_count={forecast.entries.last()?.to else forecast.now}/></li>
    }
  </ol>
}

view DayHeading(day: Date) {
  <h3>
    <time>{locale.date(day, :long)}</time>" "<small>{words.time_until(day, family.today)}</small>
  </h3>
}

view EndCard(day: Date, last_count: Int) {
  <span class="count" aria-hidden="true">"–"</span>
  <div>
    <DayHeading day={day}/>
    <p class="summary">
      <strong>"{entry_title(family.home, day, [])}."</strong>" The forecast ends."
    </p>
    <Explained explanation={explain_end(last_count)}/>
  </div>
}

view EntryCard(entry: Entry, on.pick) {
  live why = causes_of(family.home, entry.day)
  live date = locale.date(entry.day, :long)

  <span class="count" aria-hidden="true">{entry.to}</span>
  <div>
    <DayHeading day={entry.day}/>
    <p class="summary">
      <strong>"{entry_title(family.home, entry.day, @why)}."</strong>
      " {words.count_change(entry.from, entry.to)}"
    </p>
    for i, explanation in explain_events(family.home, entry.day, @why) key i {
      <Explained explanation={explanation}/>
    }
    for i, cause in @why key i {
      <Explained explanation={explain_cause(cause, family.home, entry.day)}/>
    }
    if explain_apart_in_entry(family.home, entry.day, @why) is some(explanation) {
      <Explained explanation={explanation}/>
    }
    <button class="small screen-only" aria-label="See the rooms on {@date}" on.click={on.pick()}>
      "See the rooms"
    </button>
  </div>
}
