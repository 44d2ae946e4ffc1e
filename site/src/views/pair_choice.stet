// The offer to keep two children together, and the way to take that back.
import ../family
import ../rules/people { Person }
import ../rules/together { children_to_choose }
import ./problem { Problem }

const double_press_time = 1s

pub view PairChoice() {
  var problem: Text? = none

  live children = children_to_choose(family.home, family.today)

  fn take_back() {
    family.take_back_pair()
    @problem = none
    Window.focus("rooms-heading")  // The button goes, and the whole offer may go with it.
  }

  <section class="pair-choice screen-only" aria-labelledby="pair-heading">
    <h3 id="pair-heading">"Keep two children together"</h3>
    <p class="muted">
      "They’ll share whenever the policy allows it in the same number of bedrooms."
    </p>
    <div role="status">
      if family.home.chosen_children() is some((older, younger)) {
        <p class="chosen">
          <strong>"You chose {older.name} and {younger.name}."</strong>
          <button class="small" on.click={take_back()}>"Take it back"</button>
        </p>
      }
    </div>
    if @children.size >= 2 { <PairForm children={@children} problem={edit @problem}/> }
  </section>
}

view PairForm(children: [Person], edit problem: Text?) {
  var first: Text? = none
  var second: Text? = none

  // While this is set, a press may be the second of a double click or tap.
  var was_just_sent = false

  action allow_for_double_press() {
    restart if running

    @was_just_sent = true
    await sleep(double_press_time)
    @was_just_sent = false
  }

  fn submit() {
    // The first press emptied the fields, so it's no mistake that the second finds them empty.
    if @was_just_sent and @first is none and @second is none { return }
    if (@first, @second) is (some(one), some(other)) and one != other {
      is_saved = family.keep_together(one, other)
      @problem = if is_saved { none } else { "The list of children has changed. Choose again." }
      (@first, @second) = (none, none)
      allow_for_double_press()
    } else {
      @problem = "Choose two different children."
    }
  }

  // Saving moves the form, so the second press may also land on a field, and mustn't open it.
  <form
    on.submit={submit()}
    on.change={@problem = none}
    on.mousedown={if @was_just_sent and event.click_count > 1 { event.prevent_default() }}
  >
    <ChildField label="One child" children={children} name={edit @first}/>
    <ChildField label="The other child" children={children} name={edit @second}/>
    <Problem text={@problem}/>
    <button>"Keep them together"</button>
  </form>
}

view ChildField(label: Str, children: [Person], edit name: Text?) {
  <label>
    {label}
    <select value={edit @name}>
      <option value="">"Choose…"</option>
      for child in children { <option value={child.name}>{child.name}</option> }
    </select>
  </label>
}
