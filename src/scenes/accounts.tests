// Signing up with or without a join code, and logging in and out.
import json
import server/scenarios { Reply, TestClient, anonymous, as_user, start }
import ../main
import ./helpers { join, log_in, refusal, sign_up, with_server }

const our_code = "canting-and-soga-77"

// `more` is any other fields of the request, each after a comma.
fn join_with(name: Str, more: Str) -> Reply {
  anonymous().post("/join", "\{\"name\":\"{name}\",\"password\":\"{name} password\"{more}}")
}

fn code_field(code: Str) -> Text { ",\"code\":{json.quote(code)}" }

test "a join code closes sign-up, and leaves the accounts that there are" with scenarios {
  with_server(() => {
    ann = sign_up("ann")
    since = scenarios.checkpoint()
    start(["JOIN_CODE={our_code}"])
    expect ann.get("/workshops").status() == 200 and log_in("ann").status() == 200

    refused = join("bo")
    expect refused.status() == 403 and refused.text_at("error") == "bad_code"
    for name in ["bo", "ann"] {
      for more in ["", code_field("canting-and-soga-7")] {
        expect refusal(join_with(name, more)) == refusal(refused)
      }
    }

    expect log_in("bo").status() == 401
    (taken, joined) =
      (join_with("ann", code_field(our_code)), join_with("bo", code_field(our_code)))
    expect taken.status() == 409 and joined.status() == 200

    start(["JOIN_CODE=another-code-of-ours"])
    stale = join_with("cy", code_field(our_code))
    expect refusal(stale) == refusal(refused)
    expect as_user("bo").with_login(joined).get("/workshops").status() == 200
    expect log_in("bo").status() == 200

    for reply in [refused, taken, joined, stale] { expect not reply.contains(our_code) }
    expect since.places_reached(our_code).is_empty()
      and scenarios.count_writes_containing(our_code) == 0
  })
}

test "only the very code will do, and only in the body" with scenarios {
  scenarios.run(main.main, settings: ["JOIN_CODE={our_code}"], () => {
    since = scenarios.checkpoint()
    var replies = List<Reply>()
    for code in [
      "",
      " {our_code}",
      "{our_code} ",
      "{our_code}\n",
      "{our_code}\u{0}",
      "{our_code}7",
      our_code.upper_ascii(),
    ] {
      replies.push(join_with("bo", code_field(code)))
    }

    for value in ["null", "true", "77", "[\"{our_code}\"]", "\{\}"] {
      replies.push(join_with("bo", ",\"code\":{value}"))
    }

    for body in ["", "\{\}", "[]", "\{{our_code}"] { replies.push(anonymous().post("/join", body)) }
    form = "name=bo&password=bo+password"
    replies.push(anonymous().post("/join?code={our_code}", form, :form))
    for reply in replies {
      expect reply.status() == 403 and reply.text_at("error") == "bad_code"
      expect not reply.contains(our_code)
    }

    expect log_in("bo").status() == 401

    // Nor does repeating someone else's request get a stranger its reply.
    repeating = anonymous().with_header("idempotency-key", "k")
    expect repeating.post("/join", "{form}&code={our_code}", :form).status() == 200
    expect repeating.post("/join", form, :form).status() == 403
    expect not since.was_logged(our_code)
  })
}

test "without a join code, whatever is sent as one is ignored" with scenarios {
  with_server(() => {
    expect join_with("bo", ",\"code\":{each(`"soga"`, `"\u0000"`, "null", "77")}").status() == 200
  })
}

test "a join code needs 16 bytes" with scenarios {
  scenarios.run(main.main, autostart: false, () => {
    for code in ["soga", "canting-and-sog"] {
      ended = scenarios.run_command("JOIN_CODE={code}")
      expect ended.exit_code == 2
        and ended.stderr.contains("JOIN_CODE: has to be at least 16 bytes")
      expect not ended.stderr.contains(code)
    }

    start(["JOIN_CODE={"é".repeat(8)}"])
    expect join("bo").status() == 403 and join_with("bo", code_field("é".repeat(8))).status() == 200
  })
}

test "logging out ends just the token that it's sent with" with scenarios {
  with_server(() => {
    first = sign_up("bo")
    second = as_user("bo").with_login(log_in("bo"))
    expect first.post("/logout", "").status() == 204
    expect first.get("/workshops").status() == 401 and second.get("/workshops").status() == 200
  })
}

test "a token ends 30 days after its login, even if it's in use" with scenarios {
  with_server(() => {
    bo = sign_up("bo")
    scenarios.move_clock(24h * 30 - 1h)
    expect bo.get("/workshops").status() == 200
    scenarios.move_clock(2h)
    expect bo.get("/workshops").status() == 401 and log_in("bo").status() == 200
  })
}

test "an account has at most 20 tokens" with scenarios {
  with_server(() => {
    var sessions: List<TestClient> = [sign_up("bo")]
    for _ in 0..20 {
      scenarios.move_clock(1h)
      sessions.push(as_user("bo").with_login(log_in("bo")))
    }

    expect sessions.map(bo => bo.get("/workshops").status()) == [401] + List.filled(20, 200)
  })
}
