// What the scripts in test/ share: timing a call, and failing if its answer is wrong.

pub data WrongAnswer { logbook: Text, about: Text }

// Prints how long the call takes, unless it fails.
pub fn timed<R: Owned, E>(logbook: Str, call: fn() -> R fails E) -> R fails E {
  started = Clock.monotonic()
  answer = call()
  Console.print("{logbook}: {(Clock.monotonic() - started).ms()} ms")
  answer
}
