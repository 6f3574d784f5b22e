// The ways that a run can fail.
import system

// Each one holds the message for the user.
pub type Failure = network_failed(Text) | bad_setup(Text) | not_saved(Text)

pub table Failure.exit_code(self) -> u8 {
  :network_failed(_) => 1
  :bad_setup(_)      => 2
  :not_saved(_)      => 3
}

// Prints the message on standard error.
pub fn Failure.log(self) {
  match self {
    :network_failed(message) | :bad_setup(message) | :not_saved(message) =>
      Log.line("tremors: {system.unquoted_line(message)}")
  }
}
