// Session tokens. A token is sealed, so it can't be printed, logged or traced, and only this module
// can look inside.
import web

sealed Hidden

pub type Token { text: Hidden<Text> }

// Returns none for text that a header can't carry.
pub fn Token.seal(text: Str) -> Token? {
  if web.is_valid_token(text) { Token { text: Hidden(copy text) } } else { none }
}

pub fn Token.appears_in(self, text: Str) -> Bool { text.contains(reveal @text) }

// The HTTP client sends the result only to this URL's host. Fails if the token would cross a
// network unencrypted.
pub fn Token.as_bearer(self, url: Url) -> web.Auth { web.bearer_from_secret(reveal @text, url) }
