// How a script in test/ reports a wrong answer.

pub data Wrong { what: Text }

// Ends the script, saying `what` should have been so, unless it holds.
pub fn check(what: Str, holds: Bool) {
  if not holds { fail Wrong { what } }
}
