// The dates on which the count will change, each with its cause.
import locale
import time { Date }
import ../explanations { birthday_title, explain_cause }
import ../family
import ../rules/causes { causes_of }
import ../rules/forecast { Change }
import ../words
import ./policy_sheet { Explained }

pub view ChangeList(changes: [Change], day: Date, on.pick: Date) {
  live latest = changes.last_where(change => change.day <= day)?.day

  <ol class="changes">
    for change in changes {
      <li aria-current={if @latest == change.day { "date" }}>
        <ChangeCard change={change} on.pick={on.pick(change.day)}/>
      </li>
    }
  </ol>
}

view ChangeCard(change: Change, on.pick) {
  live why = causes_of(family.home, change)
  live date = locale.date(change.day, :long)
  live is_up = change.to > change.from

  <span class="count" aria-hidden="true">{change.to}</span>
  <div>
    <h3><time>{@date}</time>" "<small>{words.time_until(change.day, family.today)}</small></h3>
    <p class="summary">
      <strong>"{birthday_title(@why)}."</strong>
      " {if @is_up { "Up" } else { "Down" }} from {change.from} to {words.bedrooms(change.to)}."
    </p>
    for i, cause in @why key i { <Explained explanation={explain_cause(cause, @is_up, family.home)}/> }
    <button class="small screen-only" aria-label="See the rooms on {@date}" on.click={on.pick()}>
      "See the rooms"
    </button>
  </div>
}
