// Refuses a write to a workshop that comes with something its route wouldn't read. That may be a
// version that's sent the wrong way, and the change couldn't be undone.
import error
import json { Json }
import url
import server/http { Request, Response }

// The library's usual order of steps, with these refusals before any handler, so that a new route
// has them too. Only a write in `versioned_routes` takes a query parameter, which is `if_version`.
// A DELETE takes no body, and nor does a write in `bodiless_routes`.
pub data StrictWrites { versioned_routes: List<Text>, bodiless_routes: List<Text>, max_body: Size }

pub StrictWrites is http.Order<Text> {
  fn answer(self, edit arrived: http.Arrived<Text>, steps: http.OrderSteps<Text>) -> Response {
    arrived.require_path()
    found = arrived.require_route()
    if found.writes and arrived.pattern(found).starts_with("/workshops/:workshop") {
      route = "{found.method} {arrived.pattern(found)}"
      arrived.require_caller()
      refuse_if_match(arrived.request())
      refuse_parameters(arrived.request(), takes_version: @versioned_routes.has(route))
      if found.method == "DELETE" or @bodiless_routes.has(route) {
        arrived.read_body(steps, @max_body)
        refuse_body(arrived.body())
      }
    }

    arrived.run(steps, found)
  }
}

fn refuse_if_match(request: Request) {
  if request.header_bytes("if-match") is not none {
    fail error.bad_request("this route doesn't take an If-Match header")
  }
}

fn refuse_parameters(request: Request, takes_version: Bool) {
  query = request.target().cut('?').1 else return
  for parameter in url.parse_query(query) {
    if not (takes_version and parameter.name == "if_version") {
      refusal = error.bad_request("this route doesn't take that query parameter")
      fail error.with_field(refusal, parameter.name)
    }
  }
}

data NoFields is Json {}

fn refuse_body(body: [u8]) {
  if body.is_empty() { return }
  _ = json.decode_strict<NoFields>(body) catch e {
    fail error.with_field(error.bad_request("this route takes no body, other than \{\}"), e.path)
  }
}
