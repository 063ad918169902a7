// Who may join. The code's text stays in this file.
import settings { Secret }
import sha256

const min_characters = 16

// With no code, anyone may join.
pub type JoinCode { code: Secret? }

pub fn JoinCode.from_settings() -> JoinCode {
  // std/settings takes an empty variable for an unset one, which would let anyone join.
  code = Secret.of(Env.get("JOIN_CODE") else return JoinCode { code: none })
  if code.expose().char_count() < min_characters {
    fail settings.invalid("JOIN_CODE", "has to be at least {min_characters} characters long")
  }

  JoinCode { code }
}

pub fn JoinCode.admits(self, sent: [u8]) -> Bool {
  claim result == (@code is none or (@code is some(code) and sent == code.expose().bytes))

  code = @code else return true
  sha256.constant_time_eq(sent, code.expose().bytes)
}
