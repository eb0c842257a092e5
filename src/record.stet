// A cloth's record of the steps that have been done to it. `step_count` is how many its bath order
// has, and they're numbered from 1.
import error
import ./state { Cloth, Done }

pub fn add(edit cloth: Cloth, step_count: Int, step: Int, take done: Done) {
  // The next step can always be recorded, and no other can.
  claim succeeds
    == (old cloth.finished_at is none and step == old cloth.done.size + 1 and step <= step_count)
  claim if succeeds {
    identical(cloth, Cloth { ..old cloth, done: cloth.done })
      and cloth.done == old cloth.done + [done]
  }

  require_turn(cloth, step_count, step, expected: cloth.done.size + 1)
  cloth.done.push(done)
}

// Returns what had been recorded of the step.
pub fn take_back(edit cloth: Cloth, step_count: Int, step: Int) -> Done {
  claim succeeds
    == (old cloth.finished_at is none and step == old cloth.done.size and 1 <= step <= step_count)
  claim if succeeds {
    identical(cloth, Cloth { ..old cloth, done: cloth.done })
      and cloth.done + [result] == old cloth.done
  }

  require_turn(cloth, step_count, step, expected: cloth.done.size)
  cloth.done.remove(step - 1)
}

// A cloth with none recorded may have been made without the record, so it isn't held back.
pub fn finish(edit cloth: Cloth, step_count: Int, abandons: Bool, now: Moment) {
  claim succeeds == (abandons or old cloth.done.size == 0 or old cloth.done.size >= step_count)
  claim if succeeds { identical(cloth, Cloth { ..old cloth, finished_at: now }) }

  if 0 < cloth.done.size < step_count and not abandons {
    fail error.conflict(
      "the cloth has {cloth.done.size} of its {step_count} steps recorded, so finishing it takes abandon",
      code: "steps_left",
    )
  }

  cloth.finished_at = now
}

// The order of these refusals is part of the API.
fn require_turn(cloth: Cloth, step_count: Int, step: Int, expected: Int) {
  if step < 1 or step > step_count { fail error.not_found() }
  if cloth.finished_at is not none {
    fail error.conflict("the cloth is finished", code: "finished")
  }

  if step != expected {
    fail error.conflict(
      "the cloth has {cloth.done.size} of its {step_count} steps recorded",
      code: "out_of_order",
    )
  }
}
