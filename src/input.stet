// What the readers of input files share.
import unicode

// A mistake in an input file. The message doesn't name the file.
pub data InputError { message: Text }

// A name that can be printed in a report as it is.
pub type Name = Text
  where is_name(it), "can't be blank, start or end with a space, or have control characters"

pub fn is_name(text: Str) -> Bool {
  not text.is_empty()
    and text == unicode.trim(text)
    and not text.chars.any(c => c.is_unsafe_to_print())
}

expect is_name("Rue de l'Église")

test "a name can't upset a table" {
  expect not is_name(each("", " Oak", "Oak\tAve", "Oak\nAve", "\u{1b}[2J"))
}

test "a space outside ASCII is still a space" {
  expect not is_name(each("\u{a0}", "Oak\u{a0}", "\u{3000}Oak"))
}
