// The forecast's entries, each with what happens on its day and why that matters.
import locale
import time { Date }
import ../explanations {
  change_title, explain_apart_in_entry, explain_cause, explain_end, explain_events,
}
import ../family
import ../rules/causes { causes_of }
import ../rules/forecast { Change, Forecast }
import ../words
import ./policy_sheet { Explained }

pub view ChangeList(forecast: Forecast, day: Date, on.pick: Date) {
  live latest = forecast.changes.last_where(change => change.day <= day)?.day

  <ol class="changes">
    for change in forecast.changes {
      <li aria-current={if @latest == change.day { "date" }}>
        <ChangeCard change={change} on.pick={on.pick(change.day)}/>
      </li>
    }
    if forecast.end is some(end) {
      <li><EndCard day={end} last_count={forecast.changes.last()?.to else forecast.now}/></li>
    }
  </ol>
}

view DayHeading(day: Date) {
  <h3>
    <time>{locale.date(day, :long)}</time>" "<small>{words.time_until(day, family.today)}</small>
  </h3>
}

view EndCard(day: Date, last_count: Int) {
  <span class="count" aria-hidden="true">"–"</span>
  <div>
    <DayHeading day={day}/>
    <p class="summary">
      <strong>"{change_title(family.home, day, [])}."</strong>" The forecast ends."
    </p>
    <Explained explanation={explain_end(last_count)}/>
  </div>
}

view ChangeCard(change: Change, on.pick) {
  live why = causes_of(family.home, change.day)
  live date = locale.date(change.day, :long)

  <span class="count" aria-hidden="true">{change.to}</span>
  <div>
    <DayHeading day={change.day}/>
    <p class="summary">
      <strong>"{change_title(family.home, change.day, @why)}."</strong>
      " {words.count_change(change.from, change.to)}"
    </p>
    for i, explanation in explain_events(family.home, change.day, @why) key i {
      <Explained explanation={explanation}/>
    }
    for i, cause in @why key i {
      <Explained explanation={explain_cause(cause, family.home, change.day)}/>
    }
    if explain_apart_in_entry(family.home, change.day, @why) is some(explanation) {
      <Explained explanation={explanation}/>
    }
    <button class="small screen-only" aria-label="See the rooms on {@date}" on.click={on.pick()}>
      "See the rooms"
    </button>
  </div>
}
