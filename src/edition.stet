// The name of an edition of the paper.

const name_characters = ascii_set("ABCDEFGHIJKLMNOPQRSTUVWXYZ0123456789-")

pub type Edition = Text where 1 <= it.size <= 12 and it.bytes.all(byte => name_characters.has(byte))

pub const main_edition: Edition = "MAIN"

pub const naming_rule: Literal =
  "An edition's name is 1 to 12 characters from A-Z, digits and hyphens."

// A name may be typed in any case.
pub fn parse(typed: Str) -> Edition? { Edition.of(typed.upper_ascii()) }

expect parse("bbq-X2") == "BBQ-X2" and parse("7") == "7" and parse("abcdefghijkl") == "ABCDEFGHIJKL"

test "any other name is refused" {
  expect parse(each("", "abcdefghijklm", "late city", " city", "late_1", "café", "straße")) is none
}
