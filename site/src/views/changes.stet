// The forecast's entries, each with what happens on its day and why that matters.
import locale
import time { Date }
import ../explanations { change_title, explain_cause, explain_events }
import ../family
import ../rules/causes { causes_of }
import ../rules/forecast { Change }
import ../words
import ./policy_sheet { Explained }

pub view ChangeList(changes: [Change], day: Date, on.pick: Date) {
  live latest = changes.last_where(change => change.day <= day)?.day

  <ol class="changes">
    for change in changes {
      <li aria-current={if @latest == change.day { "date" }}>
        <ChangeCard change={change} on.pick={on.pick(change.day)}/>
      </li>
    }
  </ol>
}

view ChangeCard(change: Change, on.pick) {
  live why = causes_of(family.home, change.day)
  live date = locale.date(change.day, :long)

  <span class="count" aria-hidden="true">{change.to}</span>
  <div>
    <h3><time>{@date}</time>" "<small>{words.time_until(change.day, family.today)}</small></h3>
    <p class="summary">
      <strong>"{change_title(family.home, change.day, @why)}."</strong>
      " {words.count_change(change.from, change.to)}"
    </p>
    for i, explanation in explain_events(family.home, change.day) key i {
      <Explained explanation={explanation}/>
    }
    for i, cause in @why key i {
      <Explained explanation={explain_cause(cause, family.home)}/>
    }
    <button class="small screen-only" aria-label="See the rooms on {@date}" on.click={on.pick()}>
      "See the rooms"
    </button>
  </div>
}
