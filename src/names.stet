// The names that people give to things.
import unicode
import ./limits { max_points }

// Sizes and points are matched by name, so a stray space mustn't make a second one.
fn is_tidy(name: Str) -> Bool {
  unicode.trim(name) == name and not name.chars.any(char => char.is_unsafe_to_print())
}

// A size is dropped by putting its name in a path, and the server refuses a path like "../M".
fn fits_in_path(name: Str) -> Bool {
  not name.split_in(ascii_set("/\\;")).any(part => part == "." or part == "..")
}

pub type Name = Text
  where 1 <= it.size <= 80 and is_tidy(it), "must be 1 to 80 printable bytes, with no outer spaces",
    fits_in_path(it), "can't be . or .., or have either between slashes"

// A value for each of some points of measure.
pub type ByPoint<T> = Map<Text, T>
  where 1 <= it.size <= max_points and it.all((point, _) => Name.of(point) is not none),
    "must have 1 to 100 points, each with a valid name"

pub fn map_values<A, B>(points: Map<Text, A>, convert: fn(A) -> B) -> Map<Text, B> {
  Map.of_pairs(points.map((point, value) => (copy point, convert(value))))
}

expect ["M", "S/M", "7.5", "32 tall", "Größe 38½"].all(name => Name.of(name) is not none)
expect ["", " M", "M ", "a\nb", "a\u{0}b"].all(name => Name.of(name) is none)
expect [".", "..", "../M", "M/."].all(name => Name.of(name) is none)
