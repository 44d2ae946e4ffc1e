// The whole policy, in a sheet that opens at the rule that someone asked about.
import icons { Icon }
import widgets/dialog
import ../explanations/rule_book { Explanation, Rule }

var is_open = false
var cited: Rule? = none

pub fn open(rule: Rule?) {
  @is_open = true
  @cited = rule
}

pub view Explained(explanation: Explanation) {
  <p class="explained">
    <span>{explanation.text}</span>
    " "
    <button class="link rule" on.click={open(explanation.rule)}>
      "Rule {explanation.rule.number()}"
    </button>
  </p>
}

pub view PolicySheet() {
  if not @is_open { return }
  <dialog.Sheet
    side={:right}
    class="policy"
    aria-label="The bedroom policy"
    on.close={@is_open = false}
  >
    <header>
      <h2>"The bedroom policy"</h2>
      <button class="ghost icon" aria-label="Close" on.click={@is_open = false}>
        <Icon name={icons.x}/>
      </button>
    </header>
    <RuleList highlighted={@cited}/>
  </dialog.Sheet>
}

pub view RuleList(highlighted: Rule? = none) {
  <ol class="rules">
    for rule in Rule.all {
      <li class.cited={rule == highlighted} tabindex="-1" autofocus={rule == highlighted}>
        <h3>"{rule.number()}. {rule.title}"</h3>
        <p>{rule.wording}</p>
      </li>
    }
  </ol>
}
