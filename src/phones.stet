// The full form of a phone number, which is how it's dialed and compared.
pub type CountryCode = Text
  where is_country_code(it), "must be 1 to 3 digits, and can't begin with 0"

fn is_country_code(text: Str) -> Bool {
  text.size <= 3 and is_digits(text) and not text.starts_with("0")
}

fn is_digits(text: Str) -> Bool {
  not text.is_empty() and text.bytes.all(byte => byte.is_digit())
}

// `number` may be any caller ID, such as "anonymous".
pub fn full_form(number: Str, code: CountryCode?) -> Text {
  claim result.bytes == in_full(number, code)
  claim if code is none { result == number }

  if code is some(digits) and is_digits(number) {
    "+{digits}{number.trim_prefix("0")}"
  } else {
    number
  }
}

pub fn is_same_number(first: Str, second: Str, code: CountryCode?) -> Bool {
  claim result == same_in_full(first, second, code)

  // With no code, numbers are compared just as they're spelled.
  claim if code is none { result == (first == second) }

  if code is none { first == second } else { full_form(first, code) == full_form(second, code) }
}

pub spec fn same_in_full(first: Str, second: Str, code: CountryCode?) -> Bool {
  in_full(first, code) == in_full(second, code)
}

spec fn in_full(number: [u8], code: CountryCode?) -> [u8] {
  opaque
  digits = code else return number
  if number.size == 0 or any byte in number { byte is not '0'..='9' } { return number }
  ['+'] + digits.bytes + if number[0] == '0' { number[1..] } else { number }
}
