// How a script fails.

pub fn check(holds: Bool, what: Literal) {
  if not holds { panic("it isn't true that {what}") }
}
