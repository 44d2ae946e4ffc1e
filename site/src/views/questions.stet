// The questions that follow the list of people. Each is given just the people whom it applies to.
import locale
import ../family
import ../rules/people { Care, Person, Schedule, are_partners }
import ../words
import ./badges { Initials }
import ./choice { Choice }

pub view Couples(adults: [Person]) {
  if adults is [a, b] {
    <fieldset class="ask">
      <legend><Initials name={a.name}/><Initials name={b.name}/>"{a.name} and {b.name}"</legend>
      <div class="choices">
        <Choice
          label="A couple"
          name="couple"
          checked={are_partners(a, b)}
          on.change={family.set_partner(a.name, b.name)}
        />
        <Choice
          label="Not a couple"
          name="couple"
          checked={not are_partners(a, b)}
          on.change={family.set_partner(a.name, none)}
        />
      </div>
    </fieldset>
  } else {
    for adult in adults { <PartnerChoice adult={adult} adults={adults}/> }
  }
}

view PartnerChoice(adult: Person, adults: [Person]) {
  <label class="ask one-line">
    <Initials name={adult.name}/>
    <span>"{adult.name}’s partner"</span>
    <select value={adult.partner} on.change={family.set_partner(adult.name, value)}>
      <option value="">"Nobody here"</option>
      for other in adults if other.name != adult.name {
        if other.partner is some(partner) and partner != adult.name {
          <option value={other.name} disabled>"{other.name} (with {partner})"</option>
        } else {
          <option value={other.name}>{other.name}</option>
        }
      }
    </select>
  </label>
}

pub view Custody(people: [Person]) {
  for child in people {
    <div class="ask">
      <label class="one-line">
        <Initials name={child.name}/>
        <span>"{child.name} also lives in another home"</span>
        <input
          type="checkbox"
          checked={child.custody is not none}
          on.change={family.set_has_two_homes(child.name, checked)}
        />
      </label>
      if child.custody is some(schedule) { <Nights child={child} schedule={schedule}/> }
    </div>
  }
}

view Nights(child: Person, schedule: Schedule) {
  <p class="muted">"Over two ordinary weeks, which nights does {child.name} sleep here?"</p>
  <div class="nights">
    for night, is_here in schedule key night {
      <button
        class="plain"
        aria-label="{child.name}, {locale.weekday_name(night % 7 + 1)} of week {night / 7 + 1}"
        aria-pressed={is_here}
        on.click={family.set_night(child.name, night, not is_here)}
      >
        {locale.weekday_name(night % 7 + 1, short: true)}
      </button>
    }
  </div>
  <p class="tally" class.short={not child.has_enough_nights()} role="status">
    {words.custody(child, family.today)}
  </p>
}

pub view Caregivers(people: [Person]) {
  for i, person in people {
    <fieldset class="ask">
      <legend><Initials name={person.name}/>"For {person.name}"</legend>
      <div class="choices">
        for care in Care.all {
          <Choice
            label={words.care_label(care)}
            name="care-{i}"
            checked={person.care == care}
            on.change={family.set_care(person.name, care)}
          />
        }
      </div>
    </fieldset>
  }
}

pub view Sleeping(people: [Person]) {
  for person in people {
    <label class="ask one-line">
      <Initials name={person.name}/>
      <span>"{person.name} needs to sleep alone"</span>
      <input
        type="checkbox"
        checked={person.must_sleep_alone}
        on.change={family.set_must_sleep_alone(person.name, checked)}
      />
    </label>
  }
}
