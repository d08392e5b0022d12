// What gear says for itself. It all goes to standard error, since the output is the command's.
import io

pub fn say(message: Str) { io.print_error("gear: {message}") }
