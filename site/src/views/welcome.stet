// What the first screen adds while nobody is listed.
import ../family
import ../progress
import ../rules/examples { Example }
import ./dolls_house { DollsHouse }

pub view Examples() {
  <h2 class="examples-title">"Or see how it works for another family"</h2>
  <div class="examples">
    for example in Example.all {
      <button
        class="plain"
        aria-label={example.title}
        on.click={if family.try_example(example) { progress.go_to(:answer) }}
      >
        <strong>{example.title}</strong>
        <small>{example.summary}</small>
      </button>
    }
  </div>
}

pub view SampleHouse() {
  <aside class="so-far" aria-label="An example">
    <DollsHouse home={Example.growing.household(family.today)} day={family.today}/>
    <p>"This is how the Okafors fit. Your own home will take shape here as you answer."</p>
  </aside>
}
