// What can go wrong with one export or conversation, and the exit code that it leads to.
import io
import system

table Outcome  | exit_code: u8 {
  left_unsaved | 1
  failed       | 2
}

pub type Problem { outcome: Outcome, message: Text }

// An option is wrong, or a file couldn't be read or written.
pub fn failed(message: Str) -> Problem { Problem { outcome: :failed, message } }

pub fn of_io(error: io.Error) -> Problem { failed(error.unquoted()) }

// The command refuses to save something, because of what's in this file.
pub fn unsaved(name: Str, reason: Str) -> Problem {
  Problem { outcome: :left_unsaved, message: "{name}: {reason}" }
}

// Prints it, and returns its exit code.
pub fn report(problem: Problem) -> u8 {
  claim result != 0

  io.report(problem.outcome.exit_code, "chatkeep: {system.unquoted_line(problem.message)}")
}
