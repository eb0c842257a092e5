// `if_version`, by which a client makes sure that it isn't acting on changes that it hasn't seen.
//
// A handler takes it as a `Precondition`, and calls `require_current` in its change. Its module
// also has to list the route in `versioned_routes`, or strict_writes.stet refuses the parameter.
import error
import server/http

// An empty version matches nothing, and isn't taken for none.
pub data Precondition { if_version: Text? }
pub Precondition is http.Query { null_is_none = false }

pub fn require_current(sent: Text?, current: Str) {
  if sent is some(version) and version != current { fail changed() }
}

pub fn changed() -> error.Error {
  error.conflict("the files have changed since that version", code: "changed")
}
