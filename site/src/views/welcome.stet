// The families to try, which the first screen offers while nobody is listed.
import ../family
import ../progress
import ../rules/examples { Example }

pub view Examples() {
  <h2 class="examples-title">"Or see how it works for another family"</h2>
  <div class="examples">
    for example in Example.all {
      <button
        class="plain"
        aria-label={example.title}
        on.click={if family.try_example(example) { progress.go_to(:answer) }}
      >
        <strong>{example.title}</strong>
        <small>{example.summary}</small>
      </button>
    }
  </div>
}
