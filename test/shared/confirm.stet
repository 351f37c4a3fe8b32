// What the scripts that are written in Stet use in place of a test's `expect`.

pub data Wrong { what: Text }

pub fn confirm(holds: Bool, what: Str) {
  if not holds { fail Wrong { what } }
}
