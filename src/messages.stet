// What goes to standard error.
import system

// The ways that a run can end without new tables. Each holds the message for the user.
pub type Failure = bad_input(Text) | write_failed(Text)

pub fn as_line(message: Str) -> LogLine { "returns: {system.unquoted_line(message)}" }
