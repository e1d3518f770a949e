// How the speed scripts time their work, and fail. This has no `main`, so it isn't a script itself.

pub fn verify(is_right: Bool, what: Str) {
  if not is_right { panic("wrong: {what}") }
}

pub fn time_of<E>(work: fn() fails E) -> Duration fails E {
  started = Clock.monotonic()
  work()
  Clock.monotonic() - started
}
