// The secret by which whoever runs the server decides who creates projects.
import settings
import sha256

const min_characters = 20

// Only the key's hash is kept, and it's none if the server has no key.
pub type FounderKey { hash: [u8; 32]? }

pub fn from_settings() -> FounderKey {
  secret = settings.secret("FOUNDER_KEY") else return FounderKey { hash: none }
  key: Str = secret.expose()
  if key.char_count() < min_characters {
    fail settings.invalid(
      "FOUNDER_KEY",
      "needs at least {min_characters} characters, or it could be guessed",
    )
  }

  FounderKey { hash: sha256.sha256(key) }
}

pub fn FounderKey.matches(self, sent: [u8]) -> Bool {
  claim result == (@hash == sha256.sha256(sent))

  @hash is some(hash) and sha256.constant_time_eq(hash, sha256.sha256(sent))
}
