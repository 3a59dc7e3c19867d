// Starting and stopping the broker, and its tokens. Each test here and in scenes/ is a scene, which
// runs the real main on a simulated network and clock, so a wait takes no time and a race can be
// repeated.
import json
import server/scenarios { checkpoint, send_sigterm, wait }
import ./frames { live, off_air, sign_in, status, subscribe, tune }
import ./scenes/clients { four, halves, publish, receive, refusal_of, send, start_receiver }
import ./scenes/slow_class { with_stalled_student }

with scenarios

pub const token = "0123456789abcdef0123456789abcdef"

pub fn with_server(scenario: fn()) { with_token(token, scenario) }

fn with_token(accepted: Str, scenario: fn()) { with_setting("dish:{accepted}", scenario) }

fn with_setting(setting: Str, scenario: fn()) {
  scenarios.run(
    main,
    settings: ["--listen", "127.0.0.1:8090", "RECEIVER_TOKENS={setting}"],
    scenario,
  )
}

test "a token may have 255 bytes, and a longer frame is refused as soon as its size arrives" {
  longest = "x".repeat(255)
  too_long = sign_in("{longest}x")[..4]
  with_token(longest, () => {
    expect send("dish", sign_in(longest)) == frames.signed_in()
    expect refusal_of("stranger", too_long) == frames.malformed
    expect send("ann", subscribe(halves)) == off_air(halves)
    expect refusal_of("ann", too_long) == frames.malformed
    expect refusal_of("dish", frames.number(2 + 5 * 65_536, 4)) == frames.malformed
  })
}

// Expects the broker to exit with 2 without listening, and returns its standard error.
fn complaint_about(setting: Str) -> Text {
  var complaint = ""
  scenarios.run(main, autostart: false, settings: ["RECEIVER_TOKENS={setting}"], () => {
    process = scenarios.start_command("--listen 127.0.0.1:8090")
    expect process.wait_for_exit(5s) == 2
    expect process.stdout() == ""
    complaint = process.stderr()
  })

  complaint
}

fn expect_too_long(setting: Str) {
  expect complaint_about(setting)
    == "error: RECEIVER_TOKENS: a token can't be longer than 255 bytes\n"
}

test "the broker doesn't start with a token that's too long to sign in with" {
  expect_too_long(each("dish:{"x".repeat(256)}", "dish:{token},spare:{"x".repeat(300)}"))
}

// The ways to write RECEIVER_TOKENS. In the last, a token takes more bytes to write than it has.
type SettingForm = pairs | object | escaped_object

fn write_setting(form: SettingForm, name: Str, tokens: [Text]) -> Text {
  object = json.encode(Map.of(tokens, secret => (secret, "{name}")))
  match form {
    :pairs => tokens.map(secret => "{name}:{secret}").join(",")
    :object => object
    :escaped_object => " {object.replace("x", `\u0078`)} "
  }
}

// Stet's reader of tokens has a limit of its own, which `huge` is over.
table TokenSize | bytes: Size {
  usual         | 32
  under         | 254
  longest       | 255
  over          | 256
  huge          | 16_385
}

table Filler | characters: Str {
  letter     | "x"
  accented   | "é"
  emoji      | "📡"
  colon      | ":"
  braces     | `{ }`
  json_only  | `",`
}

test "the broker starts just when every token fits, and then each one signs in" (
  form: SettingForm,
  has_long_names: Bool,
  shapes: [(TokenSize, Filler)?; 3],
) {
  var tokens = List<Text>()
  for i, shape in shapes {
    (size, filler) = shape else continue
    if filler is :json_only and form is :pairs { continue }
    text = "{i}{filler.characters.repeat(size.bytes)}".first_bytes(size.bytes - 1)
    tokens.push(text + "x".repeat(size.bytes - text.size))
  }

  if tokens.is_empty() { tokens.push(token) }
  setting = write_setting(form, if has_long_names { "n".repeat(255) } else { "dish" }, tokens)
  if tokens.any(secret => secret.size > 255) { return expect_too_long(setting) }
  with_setting(setting, () => {
    for i, secret in tokens {
      expect send("dish-{i}", sign_in(secret)) == frames.signed_in()
    }
  })
}

test "a setting that's wrong in another way is refused for that" {
  setting = each(
    "",
    token,
    "dish:",
    "dish:{token},",
    "a:{token},b:{token}",
    "\{\"{token}\":\"dish\"",
    "{"n".repeat(256)}:{token}",
  )
  complaint = complaint_about(setting)
  expect complaint.starts_with("error: RECEIVER_TOKENS: ")
    and complaint.contains("name:token pairs")
  expect not complaint.contains(token)
}

test "nothing that's sent depends on the token, and it's never logged" {
  // The guess is one character away from the first, and nothing like the second.
  secret = each(token, "a-longer-secret-that-is-nothing-like-the-other")
  guess = "{token.first_bytes(31)}0"
  with_token(secret, () => {
    since = checkpoint()
    expect send("dish", sign_in(secret)) == frames.signed_in()
    publish(tune(four))
    expect send("ann", subscribe(halves)) == status(halves, live, 1, four)
    expect send("eve", sign_in(guess))
      == frames.error(frames.bad_token, "that isn't the receiver's token")
    expect send("dish", sign_in(secret))
      == frames.error(frames.not_allowed, "this connection may not send that frame")
    expect receive("ann") == off_air(halves)
    expect since.places_reached(secret).is_empty()
  })
}

test "a student who has stopped reading holds up a shutdown for under four seconds" {
  with_stalled_student(() => {
    wait(5m)
    since = checkpoint()
    send_sigterm()
    expect since.exit_codes() == [0]
    expect checkpoint().at - since.at < 4000
  })
}

test "a shutdown doesn't wait for a student or the receiver" {
  with_server(() => {
    start_receiver("dish")
    _ = send("ann", subscribe(halves))
    since = checkpoint()
    send_sigterm()
    expect since.exit_codes() == [0]
    expect checkpoint().at - since.at < 1000
  })
}
