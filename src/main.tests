// These tests run the real main on a simulated network and clock, so a wait takes no time and a
// race can be repeated.
import json
import server/scenarios { checkpoint, close, send_sigterm, wait }
import ./frames {
  Ask, Dial, live, off_air, outside, sign_in, slice, status, subscribe, sweep, tune,
}
import ./scenes/clients {
  four, halves, is_dropped, publish, receive, refusal_of, send, start_receiver, with_class,
}
import ./scenes/slow_class { with_stalled_student }

with scenarios

pub const token = "0123456789abcdef0123456789abcdef"

pub fn with_server(scenario: fn()) { with_token(token, scenario) }

fn with_token(accepted: Str, scenario: fn()) { with_setting("dish:{accepted}", scenario) }

fn with_setting(setting: Str, scenario: fn()) {
  scenarios.run(
    main,
    settings: ["--listen", "127.0.0.1:8090", "RECEIVER_TOKENS={setting}"],
    scenario,
  )
}

test "a student who comes before the receiver is told that the dish is off the air" {
  with_server(() => { expect send("ann", subscribe(halves)) == off_air(halves) })
}

test "a wrong token is refused, and doesn't disturb the receiver" {
  guess = each("", "dish", "{token}0")
  with_server(() => {
    start_receiver("dish")
    expect refusal_of("ann", sign_in(guess)) == frames.bad_token
    expect not is_dropped("dish")
  })
}

test "a token may have 255 bytes, and a longer frame is refused as soon as its size arrives" {
  longest = "x".repeat(255)
  too_long = sign_in("{longest}x")[..4]
  with_token(longest, () => {
    expect send("dish", sign_in(longest)) == frames.signed_in()
    expect refusal_of("stranger", too_long) == frames.malformed
    expect send("ann", subscribe(halves)) == off_air(halves)
    expect refusal_of("ann", too_long) == frames.malformed
    expect refusal_of("dish", frames.number(2 + 5 * 65_536, 4)) == frames.malformed
  })
}

// Expects the broker to exit with 2 without listening, and returns its standard error.
fn complaint_about(setting: Str) -> Text {
  var complaint = ""
  scenarios.run(main, autostart: false, settings: ["RECEIVER_TOKENS={setting}"], () => {
    process = scenarios.start_command("--listen 127.0.0.1:8090")
    expect process.wait_for_exit(5s) == 2
    expect process.stdout() == ""
    complaint = process.stderr()
  })

  complaint
}

fn expect_too_long(setting: Str) {
  expect complaint_about(setting)
    == "error: RECEIVER_TOKENS: a token can't be longer than 255 bytes\n"
}

test "the broker doesn't start with a token that's too long to sign in with" {
  expect_too_long(each("dish:{"x".repeat(256)}", "dish:{token},spare:{"x".repeat(300)}"))
}

// The ways to write RECEIVER_TOKENS. In the last, a token takes more bytes to write than it has.
type SettingForm = pairs | object | escaped_object

fn write_setting(form: SettingForm, name: Str, tokens: [Text]) -> Text {
  object = json.encode(Map.of(tokens, secret => (secret, "{name}")))
  match form {
    :pairs => tokens.map(secret => "{name}:{secret}").join(",")
    :object => object
    :escaped_object => " {object.replace("x", `\u0078`)} "
  }
}

// Stet's reader of tokens has a limit of its own, which `huge` is over.
table TokenSize | bytes: Size {
  usual         | 32
  under         | 254
  longest       | 255
  over          | 256
  huge          | 16_385
}

table Filler | characters: Str {
  letter     | "x"
  accented   | "é"
  emoji      | "📡"
  colon      | ":"
  braces     | `{ }`
  json_only  | `",`
}

test "the broker starts just when every token fits, and then each one signs in" (
  form: SettingForm,
  has_long_names: Bool,
  shapes: [(TokenSize, Filler)?; 3],
) {
  var tokens = List<Text>()
  for i, shape in shapes {
    (size, filler) = shape else continue
    if filler is :json_only and form is :pairs { continue }
    text = "{i}{filler.characters.repeat(size.bytes)}".first_bytes(size.bytes - 1)
    tokens.push(text + "x".repeat(size.bytes - text.size))
  }

  if tokens.is_empty() { tokens.push(token) }
  setting = write_setting(form, if has_long_names { "n".repeat(255) } else { "dish" }, tokens)
  if tokens.any(secret => secret.size > 255) { return expect_too_long(setting) }
  with_setting(setting, () => {
    for i, secret in tokens {
      expect send("dish-{i}", sign_in(secret)) == frames.signed_in()
    }
  })
}

test "a setting that's wrong in another way is refused for that" {
  setting = each(
    "",
    token,
    "dish:",
    "dish:{token},",
    "a:{token},b:{token}",
    "\{\"{token}\":\"dish\"",
    "{"n".repeat(256)}:{token}",
  )
  complaint = complaint_about(setting)
  expect complaint.starts_with("error: RECEIVER_TOKENS: ")
    and complaint.contains("name:token pairs")
  expect not complaint.contains(token)
}

test "nothing that's sent depends on the token, and it's never logged" {
  // The guess is one character away from the first, and nothing like the second.
  secret = each(token, "a-longer-secret-that-is-nothing-like-the-other")
  guess = "{token.first_bytes(31)}0"
  with_token(secret, () => {
    since = checkpoint()
    expect send("dish", sign_in(secret)) == frames.signed_in()
    publish(tune(four))
    expect send("ann", subscribe(halves)) == status(halves, live, 1, four)
    expect send("eve", sign_in(guess))
      == frames.error(frames.bad_token, "that isn't the receiver's token")
    expect send("dish", sign_in(secret))
      == frames.error(frames.not_allowed, "this connection may not send that frame")
    expect receive("ann") == off_air(halves)
    expect since.places_reached(secret).is_empty()
  })
}

test "wrong guesses from the receiver's own address don't lock it out" {
  with_server(() => {
    for i in 0..40 {
      expect refusal_of("guesser-{i}", sign_in("guess-{i}")) == frames.bad_token
    }

    start_receiver("dish")
  })
}

test "the newest receiver takes over" {
  with_server(() => {
    start_receiver("old")
    start_receiver("new")
    expect refusal_of("old", []) == frames.replaced
    expect not is_dropped("new")
  })
}

test "a student is told how each tuning suits the request" {
  (dial, coverage) = each(
    (four, live),
    (Dial { low: 0, high: 1000, channels: 50 }, live),
    (Dial { low: 0, high: 1000, channels: 49 }, frames.too_fine),
    (Dial { ..four, low: 101 }, outside),
    (Dial { ..four, high: 139 }, outside),
    (Dial { low: 140, high: 180, channels: 1 }, outside),
  )

  with_server(() => {
    start_receiver("dish")
    _ = send("early", subscribe(halves))
    publish(tune(dial))
    expect receive("early") == status(halves, coverage, 1, dial)
    expect send("late", subscribe(halves)) == status(halves, coverage, 1, dial)
  })
}

test "frequencies that need more than 32 bits come back whole" {
  (low, width) = each((6_700_000_000, 5_000_000_000), (1_000_000_000_000, 1_000_000_000_000))
  dial = Dial { low, high: low + 2 * width, channels: 4 }
  ask = Ask { low, high: low + 2 * width, width, sweeps: 300 }
  with_server(() => {
    start_receiver("dish")
    publish(tune(dial))
    expect send("ann", subscribe(ask)) == status(ask, live, 1, dial)
    publish(List.filled(300, sweep([1, 2, 3, 0xffff_ffff])).join([]))
    expect receive("ann") == slice(ask, 1, 0, [(900, 600), (300 * 0x1_0000_0002, 600)])
  })
}

test "students are told when the receiver leaves or is replaced" {
  with_server(() => {
    start_receiver("dish")
    publish(tune(four))
    _ = send("ann", subscribe(halves))
    start_receiver("spare")
    expect receive("ann") == off_air(halves)

    _ = send("spare", tune(four))
    expect receive("ann") == status(halves, live, 2, four)
    close("spare")
    expect receive("ann") == off_air(halves)
  })
}

test "a receiver that's replaced partway through a frame can't finish it" {
  with_server(() => {
    start_receiver("dish")
    publish(tune(four)[..9])
    start_receiver("spare")
    expect refusal_of("dish", tune(four)[9..]) == frames.replaced
    expect send("ann", subscribe(halves)) == off_air(halves)
  })
}

test "each student gets their own range, width and number of sweeps" {
  with_class(() => {
    middle = Ask { low: 110, high: 130, width: 10, sweeps: 1 }
    _ = send("bob", subscribe(middle))
    publish(sweep([1, 2, -900, 4]))
    expect receive("ann").is_empty()
    expect receive("bob") == slice(middle, 1, 0, [(2, 1), (0, 0)])

    publish(sweep([10, 20, 30, 40]))
    expect receive("ann") == slice(halves, 1, 0, [(33, 4), (74, 3)])
    expect receive("bob") == slice(middle, 1, 1, [(20, 1), (30, 1)])
  })
}

test "an identical request shares the sums that are under way, which outlast whoever began them" {
  with_class(() => {
    publish(sweep([1, 1, 1, 1]))
    _ = send("bob", subscribe(halves))
    close("ann")
    publish(sweep([2, 2, 2, 2]))
    expect receive("bob") == slice(halves, 1, 0, [(6, 4), (6, 4)])
  })
}

test "a retuning drops the unfinished sums, even if the band is the same" {
  dial = each(four, Dial { low: 99, high: 141, channels: 4 })
  with_class(() => {
    publish(sweep([500, 500, 500, 500]) + tune(dial) + sweep([1, 2, 3, 4]))
    expect receive("ann") == status(halves, live, 2, dial)
    publish(sweep([1, 2, 3, 4]))
    expect receive("ann") == slice(halves, 2, 0, [(6, 4), (14, 4)])
  })
}

test "a student outside the tuning gets no slices until the dish comes back" {
  with_class(() => {
    away = Dial { low: 120, high: 160, channels: 4 }
    two_sweeps = sweep([1, 2, 3, 4]) + sweep([1, 2, 3, 4])
    publish(tune(away) + two_sweeps)
    expect receive("ann") == status(halves, outside, 2, away)
    publish(tune(four) + two_sweeps)
    expect receive("ann") == status(halves, live, 3, four) + slice(halves, 3, 0, [(6, 4), (14, 4)])
  })
}

test "a new request replaces the old one" {
  with_class(() => {
    whole = Ask { low: 100, high: 140, width: 40, sweeps: 1 }
    publish(sweep([1, 1, 1, 1]))
    expect send("ann", subscribe(whole)) == status(whole, live, 1, four)
    publish(sweep([1, 2, 3, 4]))
    expect receive("ann") == slice(whole, 1, 1, [(10, 4)])
  })
}

test "a student who has stopped reading holds up a shutdown for under four seconds" {
  with_stalled_student(() => {
    wait(5m)
    since = checkpoint()
    send_sigterm()
    expect since.exit_codes() == [0]
    expect checkpoint().at - since.at < 4000
  })
}

test "repeating a request keeps its unfinished sums" {
  with_class(() => {
    publish(sweep([1, 1, 1, 1]))
    expect send("ann", subscribe(halves)) == status(halves, live, 1, four)
    publish(sweep([2, 2, 2, 2]))
    expect receive("ann") == slice(halves, 1, 0, [(6, 4), (6, 4)])
  })
}

test "a shutdown doesn't wait for a student or the receiver" {
  with_server(() => {
    start_receiver("dish")
    _ = send("ann", subscribe(halves))
    since = checkpoint()
    send_sigterm()
    expect since.exit_codes() == [0]
    expect checkpoint().at - since.at < 1000
  })
}
