// Recording a cloth's steps, taking them back, and finishing it.
import tasks
import server/scenarios { TestClient, kill, start }
import ./helpers {
  abandon, add_cloth, cloth_path, finish, founder_path, hire, id_of, record, refusal, save,
  start_cloth, steps_or_error, take_back, with_flower, with_sample,
}

// Who recorded each step of a cloth, or "" for one that isn't recorded.
fn recorders(client: TestClient, cloth: Str) -> List<Text> {
  listed = client.get("{cloth}/steps")
  List.filled_by(listed.int_at("steps.size"), at => {
    if listed.json_at("steps.{at}").contains(`"done":`) {
      listed.text_at("steps.{at}.done.by")
    } else {
      ""
    }
  })
}

test "only the next step can be recorded, by just one of two people, and it's kept" with scenarios {
  with_flower((ann, workshop, design) => {
    (adi, adi_path) = hire(ann, workshop, "adi", "artisan")
    (sri, sri_path) = hire(ann, workshop, "sri", "artisan")
    started = start_cloth(adi, design)
    cloth = cloth_path(design, started)
    expect started.int_at("steps_done") == 0
    expect steps_or_error(record(adi, cloth, 2)) == "409 out_of_order"
    for step in [6, 0, -1] {
      expect steps_or_error(record(adi, cloth, step)) == "404 not_found"
    }

    first = record(adi, cloth, 1)
    expect steps_or_error(first) == "200 1" and first.body == sri.get(cloth).body
    expect sri.get("{workshop}/cloths").int_at("items.0.steps_done") == 1
    expect steps_or_error(record(sri, cloth, 1)) == "409 out_of_order"

    answers = simulate(
      only: [],
      () => tasks.map([copy adi, copy sri], artisan => steps_or_error(record(artisan, cloth, 2))),
    )
    expect answers.sorted() == ["200 2", "409 out_of_order"]

    kill()
    start([])
    second = if answers[0] == "200 2" { adi_path } else { sri_path }
    expect recorders(sri, cloth) == [id_of(adi_path), id_of(second), "", "", ""]
  })
}

// This is shorter than the scene above, so it's run in more orders.
test "a step that's sent twice at once is recorded once" with scenarios {
  with_sample((ann, _, design) => {
    cloth = add_cloth(ann, design)
    answers =
      simulate(only: [], () => tasks.map_index(2, _ => steps_or_error(record(ann, cloth, 1))))
    expect answers.sorted() == ["200 1", "409 out_of_order"]
  })
}

test "a cloth's sheets say who recorded a step and when, even once they've left" with scenarios {
  with_flower((ann, workshop, design) => {
    (adi, adi_path) = hire(ann, workshop, "adi", "artisan")
    (cloth, other) = (add_cloth(adi, design), add_cloth(adi, design))
    scenarios.wait(3h)
    expect steps_or_error(record(adi, cloth, 1)) == "200 1" and adi.delete(adi_path).status() == 204
    scenarios.wait(1h)

    sheet = ann.get("{cloth}/steps/1")
    expect sheet.text_at("done.by") == id_of(adi_path)
    expect sheet.text_at("done.at").starts_with("2027-03-01T12:00")
    expect ann.get("{cloth}/steps").json_at("steps.0.done") == sheet.json_at("done")
    for path in ["{cloth}/steps/2", "{other}/steps", "{design}/steps", "{design}/steps/1"] {
      expect not ann.get(path).body.contains(`"done"`)
    }
  })
}

test "a cloth has the steps that it started with, whatever its design has now" with scenarios {
  with_flower((ann, _, design) => {
    cloth = add_cloth(ann, design)
    baths = each("cloth white", "cloth white\n{"dye yellow\n".repeat(9)}")
    save(ann, design, "baths.txt", baths)
    for step in 1..=5 {
      expect steps_or_error(record(ann, cloth, step)) == "200 {step}"
    }

    expect steps_or_error(record(ann, cloth, 6)) == "404 not_found"
  })
}

test "the last step can be taken back by whoever recorded it, or by a designer" with scenarios {
  with_flower((ann, workshop, design) => {
    (adi, _) = hire(ann, workshop, "adi", "artisan")
    (sri, _) = hire(ann, workshop, "sri", "artisan")
    (dewi, _) = hire(ann, workshop, "dewi", "designer")
    cloth = add_cloth(adi, design)
    expect steps_or_error(take_back(adi, cloth, 1)) == "409 out_of_order"
    expect steps_or_error(record(adi, cloth, 1)) == "200 1"
    repeating = adi.with_header("idempotency-key", "k")
    first = record(repeating, cloth, 2)
    expect steps_or_error(first) == "200 2"

    expect steps_or_error(take_back(sri, cloth, 2)) == "403 not_allowed"
    for step in [1, 3] {
      expect steps_or_error(take_back(sri, cloth, step)) == "409 out_of_order"
    }

    for step in [0, 6] {
      expect steps_or_error(take_back(sri, cloth, step)) == "404 not_found"
    }

    undone = take_back(each(copy ann, copy dewi), cloth, 2)
    expect steps_or_error(undone) == "200 1" and undone.body == adi.get(cloth).body

    retried = record(repeating, cloth, 2)
    expect retried.status() == 200 and retried.body == first.body
    expect adi.get(cloth).int_at("steps_done") == 1
    expect steps_or_error(take_back(adi, cloth, 1)) == "200 0"
    expect recorders(adi, cloth) == ["", "", "", "", ""]
  })
}

test "a step is never recorded after one that's taken back at the same time" with scenarios {
  with_flower((ann, workshop, design) => {
    (adi, _) = hire(ann, workshop, "adi", "artisan")
    cloth = add_cloth(adi, design)
    for step in 1..=2 { expect record(adi, cloth, step).status() == 200 }
    answers = simulate(only: [], () => tasks.map_index(3, task => steps_or_error(match task {
      0 => take_back(ann, cloth, 2)
      1 => take_back(adi, cloth, 2)
      else => record(adi, cloth, 3)
    })))

    steps_done = if answers[2] == "200 3" { 3 } else { 1 }
    expect answers.sorted() == ["200 {steps_done}", "409 out_of_order", "409 out_of_order"]
    expect adi.get(cloth).int_at("steps_done") == steps_done
  })
}

// This runs many times, with a crash, a power loss, a full disk or a failed sync at each write.
test "whatever fails, an acknowledged step is kept and its retry gets the same answer"
    with scenarios {
  with_flower((ann, _, design) => {
    cloth = add_cloth(ann, design)
    repeating = ann.with_header("idempotency-key", "k")
    reply = simulate(() => record(repeating, cloth, 1))
    if reply.end is :status(200) { expect ann.get(cloth).int_at("steps_done") == 1 }
    expect steps_or_error(record(repeating, cloth, 1)) == "200 1"
    expect ann.get(cloth).int_at("steps_done") == 1
  })
}

test "a cloth with steps left is finished only if it's abandoned, and then stays as it is"
    with scenarios {
  with_flower((ann, workshop, design) => {
    (adi, _) = hire(ann, workshop, "adi", "artisan")
    (sri, _) = hire(ann, workshop, "sri", "artisan")
    cloth = add_cloth(adi, design)
    for step in 1..=2 { expect record(adi, cloth, step).status() == 200 }
    for body in [
      "",
      `{}`,
      `{"abandon": false}`,
      `{"abandon": "true"}`,
      `{"abandon": 1}`,
      "true",
      `{"abandon": true`,
      `{"abandon": true, "abandon": false}`,
    ] {
      expect steps_or_error(finish(adi, cloth, body)) == "409 steps_left"
    }

    expect not adi.get(cloth).contains("finished_at")
    finished = finish(sri, cloth, each(abandon, `{"why": "torn", "abandon": true}`))
    expect steps_or_error(finished) == "200 2" and finished.contains("finished_at")
    expect finish(adi, cloth).body == finished.body

    for artisan in [adi, sri] {
      for step in 0..=6 {
        expected = if 1 <= step <= 5 { "409 finished" } else { "404 not_found" }
        expect steps_or_error(record(artisan, cloth, step)) == expected
        expect steps_or_error(take_back(artisan, cloth, step)) == expected
      }
    }

    expect adi.get(cloth).body == finished.body
  })
}

test "a cloth with none or all of its steps recorded is finished whatever the body" with scenarios {
  with_flower((ann, _, design) => {
    for count in [0, 5] {
      for body in ["", abandon, `{"abandon": false}`, `{"other": 1}`, "nonsense"] {
        cloth = add_cloth(ann, design)
        for step in 1..=count { expect record(ann, cloth, step).status() == 200 }
        expect not ann.get(cloth).contains("finished_at")
        finished = finish(ann, cloth, body)
        expect steps_or_error(finished) == "200 {count}" and finished.contains("finished_at")
      }
    }
  })
}

test "of finishing a cloth and recording its first step at once, just one succeeds" with scenarios {
  with_flower((ann, _, design) => {
    cloth = add_cloth(ann, design)
    answers = simulate(only: [], () => tasks.map_index(2, task => {
      steps_or_error(if task == 0 { record(ann, cloth, 1) } else { finish(ann, cloth) })
    }))

    expect answers == ["200 1", "409 steps_left"] or answers == ["409 finished", "200 0"]
  })
}

type Worker = ann | adi | sri

// A step is drawn as its distance from the last recorded one, so that many are in order.
type Distance = Int where -1 <= it <= 2

type Deed =
  | record(Distance)
  | record_next
  | take_back(Distance)
  | take_back_last
  | finish(abandons: Bool)

type Deeds = List<(Worker, Deed)> where it.size <= 30
type StepCount = Int where 0 <= it <= 3

// A plain model of a cloth's record, from README.md's words. Ann owns the workshop.
data Ledger { step_count: Int, done_by: List<Worker> = [], is_finished: Bool = false }

fn Ledger.refusal(self, step: Int, in_order: Int) -> Text? {
  if not (1 <= step <= @step_count) { return "404 not_found" }
  if @is_finished { return "409 finished" }
  if step != in_order { return "409 out_of_order" }
  none
}

fn Ledger.record(edit self, worker: Worker, step: Int) -> Text {
  if @refusal(step, @done_by.size + 1) is some(refused) { return refused }
  @done_by.push(worker)
  "200 {step}"
}

fn Ledger.take_back(edit self, worker: Worker, step: Int) -> Text {
  if @refusal(step, @done_by.size) is some(refused) { return refused }
  if worker is not :ann and @done_by.last() != worker { return "403 not_allowed" }
  _ = @done_by.pop()
  "200 {step - 1}"
}

fn Ledger.finish(edit self, abandons: Bool) -> Text {
  is_whole = @done_by.is_empty() or @done_by.size == @step_count
  if not (@is_finished or is_whole or abandons) { return "409 steps_left" }
  @is_finished = true
  "200 {@done_by.size}"
}

test "a cloth's record agrees with a plain model, whatever its people do" (
  step_count: StepCount,
  deeds: Deeds,
) with scenarios {
  set_time_limit(120s)
  with_flower((ann, workshop, design) => {
    people = [
      (copy ann, founder_path(ann, workshop)),
      hire(ann, workshop, "adi", "artisan"),
      hire(ann, workshop, "sri", "artisan"),
    ]
    save(ann, design, "baths.txt", "cloth white\n{"dye yellow\n".repeat(step_count)}")
    cloth = add_cloth(ann, design, accept_flaws: true)

    var ledger = Ledger { step_count }
    for (worker, deed) in deeds {
      (client, last) = (people[Int(worker)].0, ledger.done_by.size)
      (reply, expected) = match deed {
        :record(by) => (record(client, cloth, last + by), ledger.record(worker, last + by))
        :record_next => (record(client, cloth, last + 1), ledger.record(worker, last + 1))
        :take_back(by) => (take_back(client, cloth, last + by), ledger.take_back(worker, last + by))
        :take_back_last => (take_back(client, cloth, last), ledger.take_back(worker, last))
        :finish(abandons) =>
          (finish(client, cloth, "\{\"abandon\":{abandons}}"), ledger.finish(abandons))
      }

      expect steps_or_error(reply) == expected
      expect recorders(ann, cloth)
        == ledger.done_by.map(by => id_of(people[Int(by)].1))
          + List.filled(step_count - ledger.done_by.size, "")
    }
  })
}
