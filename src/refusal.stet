import system

// A command can't do what was asked, for a reason that the user can act on.
pub data Refusal { reason: Text }

pub Refusal is Shown {
  fn text(self) -> LogLine { system.unquoted_line(@reason) }
}
