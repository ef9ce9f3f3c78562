// What the scripts share. A script is built with optimization, so test/ has the largest inputs and
// the limits on time. All other tests of the public calls are in tests/.

pub fn check(is_right: Bool, what: Str) {
  if not is_right { panic("wrong answer for {what}") }
}

pub fn check_quickly<E>(what: Str, is_right: fn() -> Bool fails E) fails E {
  start = Clock.monotonic()
  check(is_right(), what)
  taken = Clock.monotonic() - start
  Console.print("{what}: {taken}")
  if taken >= 1s { panic("{what} should take under a second") }
}
