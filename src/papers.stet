// Passports and yachts' registrations. Each has one spelling, so that writing it another way
// doesn't make a second person or a second yacht.
import json { Json }
import sql { Row }

// Three letters, as in a passport.
pub type Country = Text
  where it.size == 3 and it.bytes.all(b => b.is_letter()), "must be three letters, such as GBR"

pub type Number = Text
  where it.size <= 40 and is_number(it),
    "must be up to 40 letters and digits, with any spaces, dots or hyphens"

fn is_number(text: Str) -> Bool {
  text.bytes.any(is_significant) and text.bytes.all(b => is_significant(b) or b is ' ' | '.' | '-')
}

fn is_significant(byte: u8) -> Bool { byte.is_letter() or byte.is_digit() }

pub data Paper is Json, Row { country: Country, number: Number }

// Returns the spelling that's stored and compared.
pub fn Paper.canonical(self) -> Paper {
  Paper { country: @country.upper_ascii(), number: spelling(@number) }
}

// Case, spaces, dots and hyphens don't matter.
fn spelling(text: Str) -> Text {
  text.replace(" ", "").replace(".", "").replace("-", "").upper_ascii()
}

expect Paper { country: "gbr", number: " ab-12.3 4" }.canonical()
  == Paper { country: "GBR", number: "AB1234" }

expect Number.of("- .") is none and Number.of("") is none and Number.of("АB12") is none
expect Country.of("GB") is none

test "a canonical spelling stays as it is" (paper: Paper) {
  expect paper.canonical().canonical() == paper.canonical()
}
