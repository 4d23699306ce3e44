// Whole runs that are compared with model.tests, down to the events in the report.
import ../main
import ../model { Behavior, Cut, GivenRule, Interrupt, Interrupts, Second, Story, Work }
import ./model_driver { expect_to_agree_with_the_model }

with main

// With nothing to cut them short, these runs are the longest.
test "a whole run of a job that won't quit agrees with the model" (
  rules: List<GivenRule>,
  seconds: List<Second>,
) {
  expect_to_agree_with_the_model(Story { rules, seconds })
}

test "a whole run of any job agrees with the model" (
  rules: List<GivenRule>,
  seconds: List<Second>,
  copies: List<Behavior>,
) {
  expect_to_agree_with_the_model(Story { rules, seconds, copies })
}

test "a whole run that may be interrupted agrees with the model" (story: Story) {
  expect_to_agree_with_the_model(story)
}

type Cuts = List<Cut> where 1 <= it.size <= 4

test "a run that's cut off and carried on agrees with the model" (story: Story, cuts: Cuts) {
  expect_to_agree_with_the_model(story, cuts)
}

// With few rules and a job that won't quit, most of these cuts find the run unfinished.
test "a long run that's cut off and carried on agrees with the model" (
  rule: GivenRule,
  seconds: List<Second>,
  cuts: Cuts,
) {
  expect_to_agree_with_the_model(Story { rules: [rule], seconds }, cuts)
}

// Here every copy fails, so that the retries can run out and the cuts can come between them.
test "a failing run that's cut off and carried on agrees with the model" (
  rule: GivenRule,
  seconds: List<Second>,
  retries: model.FewRetries,
  lasts: model.Soon,
  is_shut_down: Bool,
  cuts: Cuts,
) {
  work: Work = if is_shut_down { :shut_down_after(lasts) } else { :fails_after(lasts) }
  copies = List.filled(12, Behavior { work, is_stubborn: false })
  expect_to_agree_with_the_model(Story { rules: [rule], seconds, copies, retries }, cuts)
}

test "every way to meet a job on waking agrees with the model" {
  work = each<Work>(:succeeds_after(1), :fails_after(1), :succeeds_after(3), :endless)
  first = Behavior { work, is_stubborn: each(false, true) }
  rules = [0, 1, 2, 3]
    .filter(_ => each(false, true))
    .map(strength => GivenRule { kind: :after_sleep, seconds: 5, strength })
  interrupts = each<Interrupts>([], [Interrupt { second: 1, request: :ctrl_c }])
  copies: List<Behavior> = [first, Behavior { work: :succeeds_after(0), is_stubborn: false }]
  retries = each(0, 1)
  expect_to_agree_with_the_model(Story {
    rules,
    seconds: [:quiet, :sleep(5)],
    copies,
    interrupts,
    retries,
  })
}
