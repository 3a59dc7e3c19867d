// Reads the tokens that the receiver may sign in with.
import json
import settings
import server/config { Tokens }
import ./wire { max_token_size }

const variable: Literal = "RECEIVER_TOKENS"

// Tokens only keeps hashes, so sizes are checked in the setting's text. That comes first, or a huge
// token would be refused with the wrong limit.
pub fn from_env() -> Tokens {
  if settings.secret(variable) is some(setting) and has_long_token(setting.expose()) {
    fail settings.invalid(variable, "a token can't be longer than {max_token_size} bytes")
  }

  config.tokens_from_env(variable)
}

// A setting is a JSON object from tokens to names, or name:token pairs with commas between them.
// config.tokens_from_env refuses any other.
fn has_long_token(setting: Str) -> Bool {
  if setting.trim_start().starts_with("\{") {
    object = json.parse(setting) catch _ { return false }
    return object.root().entries().any(member => member.name.size > max_token_size)
  }

  setting.split(',').any(pair => pair.cut(':') is (_, some(token)) and token.size > max_token_size)
}
