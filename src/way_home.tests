import random
import ./glosses { like_english }
import ./town { Town }

// The proof leaves out calls that panic, so this takes the steps.
test "the way home has no refusals, after any detours" (seed: Int, detours: List<(Step, Bool)>) {
  var rng = random.new(seed)
  port = Town.generate(edit rng, like_english)
  var you = Progress.new(port.errands, port.home)
  for (detour, goes_on) in detours {
    step = if goes_on { next_step(you) } else { detour }
    _ = you.respond(step.place, step.deed)
  }

  for _ in 0..18 {
    step = next_step(you)
    expect you.respond(step.place, step.deed) is not :refused(_)
  }

  expect you.need is :nothing
}
