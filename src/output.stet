// The two ways in which a command speaks to its user.
import io
import system

pub fn show(text: Str) {
  claim if succeeds { io.printed() == text.bytes }

  io.with_stdout(print => print(text))
}

pub fn warn(message: Str) { Log.line("whose-turn: {system.unquoted_line(message)}") }
