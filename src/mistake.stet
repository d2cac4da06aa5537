// Something wrong in a file that the user wrote. It has no line if it's about the file as a whole.
pub data Mistake { line: Size?, message: Text }

pub fn on_line(line: Size, message: Str) -> Mistake { Mistake { line, message } }

pub fn in_file(message: Str) -> Mistake { Mistake { line: none, message } }
