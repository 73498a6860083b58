// The code that opening an account takes, if the operator has set one.
import error
import settings
import sha256
import server/http { Request }

const min_bytes = 16

// With no secret, anyone may join.
pub type JoinCode { secret: settings.Secret? }

pub fn JoinCode.from_settings() -> JoinCode {
  // `settings.secret` takes an empty value for an unset one, which would leave the server open.
  code = Env.get("JOIN_CODE") else return JoinCode { secret: none }
  if code.exact_bytes().size < min_bytes {
    fail settings.invalid(
      "JOIN_CODE",
      "must have at least {min_bytes} bytes, since a shorter code could be guessed",
    )
  }

  JoinCode { secret: settings.Secret.of(code) }
}

pub fn JoinCode.check(self, request: Request) {
  claim if succeeds and @secret is some(code) {
    any Request.header_bytes(_, _) returned sent { sent == code.expose().exact_bytes() }
  }

  secret = @secret else return

  // Reading the header fails if it was sent twice.
  sent = request.header_bytes("join-code") catch error.Error { status: 400, .. } { none }
  if sent is some(bytes) and sha256.constant_time_eq(bytes, secret.expose().exact_bytes()) {
    return
  }

  fail error.new(403, "joining takes the right code in a Join-Code header", "bad_join_code")
}
