// The setting that closes sign-up to everyone who hasn't been told it.
import settings { Secret }
import sha256

const min_bytes = 16

// `secret` is none while sign-up is open.
pub type JoinCode { secret: Secret? }

// `settings` takes an empty variable for one that isn't set, which would leave sign-up open.
pub fn read() -> JoinCode {
  claim if succeeds and result.secret is none {
    any Env.names() returned names { not names.has("JOIN_CODE") }
  }

  if not Env.names().has("JOIN_CODE") { return JoinCode { secret: none } }
  if settings.secret("JOIN_CODE") is some(secret)
      and secret.expose().exact_bytes().size >= min_bytes {
    return JoinCode { secret }
  }

  fail settings.invalid("JOIN_CODE", "has to be at least {min_bytes} bytes, or else not be set")
}

pub fn JoinCode.admits(self, sent: Text?) -> Bool {
  claim result == match @secret {
    some(secret) => sent is some(code) and code.bytes == secret.expose().exact_bytes()
    none => true
  }

  secret = @secret else return true
  sent is some(code) and sha256.constant_time_eq(code, secret.expose().exact_bytes())
}
