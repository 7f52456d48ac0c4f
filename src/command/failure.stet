// The ways that a command can fail, with their messages and exit codes.
import io
import system
import rules/history { AmbiguousName }

pub type Failure =
  | refused(Text)  // The request or its input is wrong, and nothing was changed.
  | broken(Text)   // A file couldn't be read or written.

pub fn no_store() -> Failure { :refused("nothing has been stored in that folder") }

pub fn ambiguous(name: AmbiguousName) -> Failure {
  :refused(
    "{name.typed} could be {name.spellings.join(" or ")}, which are separate electrodes in this store. Type the name exactly as it's stored"
  )
}

// Prints the message, and returns the exit code. A mistake in the command line has the code 2.
pub fn Failure.report(self) -> u8 {
  match self {
    :refused(message) => io.report(1, "electrodes: {system.unquoted_line(message)}")
    :broken(message) => io.report(3, "electrodes: {system.unquoted_line(message)}")
  }
}
