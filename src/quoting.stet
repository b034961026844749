// Makes other people's text safe to print.
import json
import printf

// A submission mustn't be able to add a line to the report, or to control the terminal.
pub fn quoted(text: Str) -> Text { printable(json.quote(text)) }

pub fn printable(text: Str) -> Text { printf.replace_control_chars(text) }
