// The exit code and the message for each way that a command can fail.
import io
import ./journal { Damaged }
import ./lines { OverLimit }
import ./pager
import ./store { FolderError }
import ./yard { Refusal }

pub table Exit | code: u8 {
  refused      | 1
  bad_input    | 2
  bad_storage  | 3
  lost_output  | 4
}

// Why a command didn't finish.
pub data Stop { exit: Exit, message: Text }

pub fn Stop.in_row(self, number: Int) -> Stop {
  Stop { ..self, message: "row {number}: {@message}" }
}

// Gives each way that the work can fail its exit code and its message.
pub fn explained(
  work: fn() fails Stop | Refusal | OverLimit | FolderError | Damaged | pager.Full | io.Error,
) {
  work() catch failure {
    fail match failure {
      Stop(stop) => stop
      Refusal(refusal) => Stop { exit: :refused, message: refusal.message() }
      OverLimit(over) => Stop { exit: :refused, message: over.message() }
      FolderError(problem) => Stop { exit: :refused, message: "{problem.message}" }
      Damaged(damage) => Stop { exit: :bad_storage, message: "the yard is damaged: {damage.what}" }
      pager.Full(_) => Stop { exit: :bad_storage, message: "the yard has no page numbers left" }
      io.Error(e) => Stop { exit: :bad_storage, message: e.unquoted() }
    }
  }
}

pub fn mistake(message: Str) -> Stop { Stop { exit: :bad_input, message } }

// The disk failed while a change was being made.
pub fn change_in_doubt(cause: io.Error) -> Stop {
  Stop { exit: :bad_storage, message: "{cause.unquoted()}, so the change may not have been made" }
}

pub fn lost_answer(cause: io.Error) -> Stop {
  Stop { exit: :lost_output, message: "the answer was lost: {cause.unquoted()}" }
}

pub fn lost_report(cause: io.Error) -> Stop {
  Stop {
    exit: :lost_output,
    message: "the change was made, but its report was lost: {cause.unquoted()}",
  }
}
