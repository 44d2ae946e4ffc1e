// The furniture of a bedroom, seen from above. The words beside it say who sleeps there.
import ../rules/ages { Stage }
import ../rules/household { Household }
import ../rules/pairing { Room }
import ../rules/policy { Sleeper }
import ./badges { tone_of }

table bed_length(stage: Stage) -> Int {
  :preschooler => 58
  :young_child => 68
  :preteen     => 76
  :teenager    => 83
  :adult       => 88
}

pub view Furniture(home: Household, room: Room) {
  <Floor>
    match room {
      :single(only) => {
        <BedFor home={home} sleeper={only} x={100}/>
        <Nightstand x={144}/>
      }
      :shared(a, b) if a.stage == :adult => {
        <rect class="wood" x="60" y="2" width="80" height="88"/>
        <BedFor home={home} sleeper={a} x={76}/>
        <BedFor home={home} sleeper={b} x={124}/>
        <Nightstand x={33}/>
        <Nightstand x={167}/>
      }
      :shared(a, b) => {
        <BedFor home={home} sleeper={a} x={55}/>
        <Nightstand x={100}/>
        <BedFor home={home} sleeper={b} x={145}/>
      }
    }
  </Floor>
}

pub view CaregiverFurniture() {
  <Floor>
    <g class="tone-caregiver"><Bed stage={:adult} x={100}/></g>
    <Nightstand x={56}/>
  </Floor>
}

view Floor(children: view()) {
  <svg viewBox="0 0 200 104" aria-hidden="true">
    <rect class="rug" x="16" y="48" width="168" height="52" rx="26"/>
    children()
  </svg>
}

view BedFor(home: Household, sleeper: Sleeper, x: Int) {
  <g class="tone-{tone_of(home, sleeper.person.name)}"><Bed stage={sleeper.stage} x={x}/></g>
}

view Bed(stage: Stage, x: Int) {
  length = bed_length(stage)

  <g class="bed" transform="translate({x} 2)">
    <rect class="wood" x="-26" width="52" height={length} rx="6"/>
    <rect class="linen" x="-22" y="6" width="44" height={length - 10} rx="4"/>
    <rect class="pillow" x="-17" y="10" width="34" height="18" rx="7"/>
    <circle class="head" cy="24" r={9.0 + 0.5 * F64(Int(stage))}/>
    <path class="face" d="M-6 23q2 2.4 4 0M2 23q2 2.4 4 0M-1.5 28q1.5 1.2 3 0"/>
    <rect class="blanket" x="-24" y="33" width="48" height={length - 37} rx="5"/>
    <rect class="fold" x="-24" y="33" width="48" height="8" rx="4"/>
    <path class="stitches" d="M-19 {length - 11}h38"/>
  </g>
}

view Nightstand(x: Int) {
  <g transform="translate({x} 14)">
    <rect class="wood" x="-11" y="-11" width="22" height="22" rx="4"/>
    <circle class="glow" r="13"/>
    <circle class="lamp" r="6"/>
  </g>
}
