// Signing in as the receiver, taking over and leaving.
import server/scenarios { close }
import ../frames { Dial, live, off_air, sign_in, status, subscribe, tune }
import ../main { token, with_server }
import ./clients {
  four, halves, is_dropped, publish, receive, refusal_of, send, start_receiver, with_class,
}

with scenarios

test "a wrong token is refused, and doesn't disturb the receiver" {
  guess = each("", "dish", "{token}0")
  with_server(() => {
    start_receiver("dish")
    expect refusal_of("ann", sign_in(guess)) == frames.bad_token
    expect not is_dropped("dish")
  })
}

test "wrong guesses from the receiver's own address don't lock it out" {
  with_server(() => {
    for i in 0..40 {
      expect refusal_of("guesser-{i}", sign_in("guess-{i}")) == frames.bad_token
    }

    start_receiver("dish")
  })
}

test "the newest receiver takes over" {
  with_server(() => {
    start_receiver("old")
    start_receiver("new")
    expect refusal_of("old", []) == frames.replaced
    expect not is_dropped("new")
  })
}

test "students are told when the receiver leaves or is replaced" {
  with_server(() => {
    start_receiver("dish")
    publish(tune(four))
    _ = send("ann", subscribe(halves))
    start_receiver("spare")
    expect receive("ann") == off_air(halves)

    _ = send("spare", tune(four))
    expect receive("ann") == status(halves, live, 2, four)
    close("spare")
    expect receive("ann") == off_air(halves)
  })
}

test "a receiver that's replaced partway through a frame can't finish it" {
  with_server(() => {
    start_receiver("dish")
    publish(tune(four)[..9])
    start_receiver("spare")
    expect refusal_of("dish", tune(four)[9..]) == frames.replaced
    expect send("ann", subscribe(halves)) == off_air(halves)
  })
}

test "a receiver that's refused takes the dish off the air, until another has tuned" {
  with_class(() => {
    expect refusal_of("dish", tune(Dial { ..four, channels: 0 })) == frames.bad_tuning
    expect receive("ann") == off_air(halves)
    start_receiver("spare")
    expect receive("ann").is_empty()
    expect send("spare", tune(four)).is_empty()
    expect receive("ann") == status(halves, live, 2, four)
  })
}
