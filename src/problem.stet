// How failures and warnings are put to the user.
import system

// Why something couldn't be done, in words for the user.
pub data Problem { message: Text }

pub Problem is Shown {
  fn text(self) -> LogLine { "{system.unquoted_line(@message)}" }
}

pub fn warn(message: Str) { Log.line("editions: {system.unquoted_line(message)}") }
