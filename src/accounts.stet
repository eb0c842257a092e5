// Signing up, and logging in and out.
import error
import settings
import server/account
import server/http { Anyone, NoLimit, Request, Response, SignedIn }
import server/members
import server/verbs { Verbs }
import ./join_code { JoinCode }
import ./state { database }

pub fn add_routes(edit router: http.Router<Text>) {
  router.write("POST /logout", log_out)

  // These hash a password, so they get a longer time limit.
  router.with(members.slow, group => {
    group.write("POST /join", join)
    group.write("POST /login", log_in)
  })
}

// server/members limits the rate of these two itself.
fn join(_: Anyone<NoLimit>, request: Request) -> Response {
  // The code comes first, or a stranger would learn which names are taken.
  claim before members.sign_up_by_name(_, _) {
    any code_in(_) returned sent {
      any settings.Given<JoinCode>.get() returned given { given.admits(sent) }
    }
  }

  code = settings.Given<JoinCode>.get()
  if not code.admits(code_in(request)) {
    fail error.forbidden("signing up takes the right code", code: "bad_code")
  }

  members.sign_up_by_name(request, database)
}

// A code that can't be read, such as a number, is as good as none.
fn code_in(request: Request) -> Text? {
  account.text_if_sent(request, "code") catch _ { none }
}

fn log_in(_: Anyone<NoLimit>, request: Request) -> Response {
  members.log_in_by_name(request, database)
}

fn log_out(caller: SignedIn<Text>, request: Request) -> Response {
  members.log_out(request, caller, database)
}
