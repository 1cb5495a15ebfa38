// The ways that a command can fail, as its user sees them.

pub table Kind | exit_code: u8 {
  refused      | 1  // by a rule, so nothing was changed
  bad_input    | 2
  broken       | 3  // the store is damaged, or a file operation failed
}

pub data Problem { kind: Kind, message: Text }

pub fn refused(message: Str) -> Problem { Problem { kind: :refused, message } }

pub fn bad_input(message: Str) -> Problem { Problem { kind: :bad_input, message } }

pub fn damaged(message: Str) -> Problem {
  Problem { kind: :broken, message: "the store is damaged: {message}" }
}
