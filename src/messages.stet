// Gives every warning and error the form that it has on standard error.
import system

pub fn as_lines(messages: [Text]) -> Text {
  messages.map(message => "risers: {message}\n").join("")
}

// An error may repeat anything that was typed, so its control characters are escaped. Don't pass a
// title through this, since that would escape its marks for right-to-left text too.
pub fn error(message: Str) -> Text {
  line: LogLine = "{system.unquoted_line(message)}"
  "{line}"
}
