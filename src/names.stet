// The names that a designer gives to contracts and seasons.
import printf
import unicode

pub type Name = Text where not it.is_blank(), "can't be blank"

// A name as the report prints it, with nothing that could control the terminal.
pub fn printed(name: Str) -> Text { printf.replace_control_chars(name) }

// Two contracts or two seasons count as having the same name if their keys are equal.
pub fn key_of(name: Str) -> Text { unicode.name_key(printed(name)) }
