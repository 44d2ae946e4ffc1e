// Draws one day's house, with the reason for each room and the lines under it.
import time { Date }
import ../explanations/chosen_pair { explain_apart, explain_parting }
import ../explanations/rooms {
  explain_absence, explain_caregiver_room, explain_room, explain_too_few_nights,
}
import ../rules/forecast { Forecast }
import ../rules/house { house_on, sleepers_on }
import ../rules/household { Household }
import ../rules/together { next_parting }
import ../words
import ./beds { CaregiverFurniture, Furniture }
import ./policy_sheet { Explained }

pub view DollsHouse(home: Household, day: Date, is_explained: Bool = false) {
  live house = house_on(home, day)
  live everyone = sleepers_on(home, day)

  <div class="house">
    <Roof bedrooms={@house.bedrooms()}/>
    <ul class="rooms" aria-label="Bedrooms">
      for room in @house.rooms key room.names() {
        <li class="room">
          <Furniture home={home} room={room}/>
          <h3>{words.occupants(room, day)}</h3>
          if is_explained {
            for i, explanation in explain_room(room, @everyone) key i {
              <Explained explanation={explanation}/>
            }
          }
          if home.chosen_pair is some(pair) and room.is_shared_by(pair) {
            <p class="asked">"You asked for them to share."</p>
          }
        </li>
      }
      if @house.has_caregiver_room {
        <li class="room">
          <CaregiverFurniture/>
          <h3>"Overnight caregiver"</h3>
          if is_explained {
            <Explained explanation={explain_caregiver_room(@everyone, day)}/>
          }
        </li>
      }
      <li class="porch" aria-hidden="true"><Porch/></li>
    </ul>
    <div class="lawn"></div>
    if explain_apart(home, day) is some(explanation) {
      <div class="apart"><Explained explanation={explanation}/></div>
    }
  </div>
}

pub view NextParting(home: Household, day: Date, forecast: Forecast) {
  if next_parting(home, day, forecast) is some(parting) {
    <div class="parting"><Explained explanation={explain_parting(parting, home)}/></div>
  }
}

pub view Absences(home: Household, day: Date) {
  for person in home.people {
    explanation = explain_absence(person, day) else continue
    <div class="away"><Explained explanation={explanation}/></div>
  }
}

pub view TooFewNights(home: Household, day: Date) {
  for person in home.people {
    explanation = explain_too_few_nights(person, day) else continue
    <div class="not-counted"><Explained explanation={explanation}/></div>
  }
}

view Roof(bedrooms: Int) {
  <svg class="roof" viewBox="0 0 400 74" aria-hidden="true">
    <path class="chimney" d="M300 60V16h-3v-7h30v7h-3v44z"/>
    <path class="tiles" d="M4 71L200 4L396 71z"/>
    <circle class="attic" cx="200" cy="43" r="20"/>
    <text x="200" y="52" text-anchor="middle">
      if bedrooms == 0 { "?" } else { "{bedrooms}" }
    </text>
  </svg>
}

view Porch() {
  <svg viewBox="0 0 200 84">
    <path class="door" d="M80 84V32a20 20 0 0 1 40 0v52z"/>
    <circle class="knob" cx="112" cy="54" r="2.4"/>
    <path class="window" d="M24 22h34v34h-34zM41 22v34M24 39h34"/>
    <path class="window" d="M142 22h34v34h-34zM159 22v34M142 39h34"/>
    <path class="shrub" d="M14 84a12 12 0 0 1 14-14a13 13 0 0 1 24 1a11 11 0 0 1 14 13z"/>
    <path class="shrub" d="M140 84a10 10 0 0 1 12-12a11 11 0 0 1 21 1a9 9 0 0 1 11 11z"/>
  </svg>
}
