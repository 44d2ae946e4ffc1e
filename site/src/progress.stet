// Where the family is in the interview. That's kept in the address, so that Back works.
import router
import ./family
import ./rules/interview { Step, steps_for }

pub live steps = steps_for(family.home, family.today)

// If the address names a step that doesn't apply, the next one that does is shown.
live wanted = Step.from_name(router.query("step") else "") else Step.people
pub live step = @steps.first_where(it => Int(it) >= Int(@wanted)) else Step.people
pub live next = @steps.first_where(it => Int(it) > Int(@step))
pub live previous = @steps.last_where(it => Int(it) < Int(@step))

// Otherwise the page would jump ahead as soon as the step in the address came to apply.
task correct_the_address {
  run while @wanted != @step

  router.replace("?step={@step.name}")
}

pub fn go_to(target: Step) {
  router.push("?step={target.name}")
  Window.focus("heading")
}
