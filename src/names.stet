// The names that people give to things.
import unicode

// Sizes and points are matched by name, so a stray space mustn't make a second one.
fn is_tidy(name: Str) -> Bool {
  unicode.trim(name) == name and not name.chars.any(char => char.is_unsafe_to_print())
}

pub type Name = Text
  where 1 <= it.size <= 80 and is_tidy(it), "must be 1 to 80 printable bytes, with no outer spaces"

expect ["M", "S/M", "32 tall", "Größe 38½"].all(name => Name.of(name) is not none)
expect ["", " M", "M ", "a\nb", "a\u{0}b"].all(name => Name.of(name) is none)
