// The forecast's entries, each with what happens on its day and why that matters.
import locale
import time { Date }
import ../explanations/entry { EntryText, explain_end, explain_entry }
import ../family
import ../rules/forecast { Entry, Forecast }
import ../words
import ./policy_sheet { Explained }

pub view EntryList(forecast: Forecast, day: Date, on.pick: Date) {
  live latest = forecast.entries.last_where(entry => entry.day <= day)?.day

  <ol class="entries">
    for entry in forecast.entries {
      <li aria-current={if @latest == entry.day { "date" }}>
        <EntryCard entry={entry} on.pick={on.pick(entry.day)}/>
      </li>
    }
    if forecast.end is some(end) {
      <li><EndCard day={end} last_count={forecast.entries.last()?.to else forecast.now}/></li>
    }
  </ol>
}

view EntryCard(entry: Entry, on.pick) {
  live date = locale.date(entry.day, :long)

  <span class="count" aria-hidden="true">{entry.to}</span>
  <div>
    <CardText day={entry.day} text={explain_entry(entry, family.home)}/>
    <button class="small screen-only" aria-label="See the rooms on {@date}" on.click={on.pick()}>
      "See the rooms"
    </button>
  </div>
}

view EndCard(day: Date, last_count: Int) {
  <span class="count" aria-hidden="true">"–"</span>
  <div><CardText day={day} text={explain_end(day, last_count, family.home)}/></div>
}

view CardText(day: Date, text: EntryText) {
  <h3>
    <time>{locale.date(day, :long)}</time>" "<small>{words.time_until(day, family.today)}</small>
  </h3>
  <p class="summary"><strong>{text.title}</strong>" {text.outcome}"</p>
  for i, explanation in text.explanations key i { <Explained explanation={explanation}/> }
}
