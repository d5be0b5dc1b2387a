// The full form of a phone number, which is how it's dialed and compared.
pub type CountryCode = Text
  where is_country_code(it), "must be 1 to 3 digits, and can't begin with 0"

fn is_country_code(text: Str) -> Bool {
  text.size <= 3 and is_digits(text) and not text.starts_with("0")
}

fn is_digits(text: Str) -> Bool {
  not text.is_empty() and text.bytes.all(byte => byte.is_digit())
}

// `number` may be any caller ID, such as "anonymous".
pub fn full_form(number: Str, code: CountryCode?) -> Text {
  claim result.bytes == in_full(number, code)
  claim if code is none { result == number }

  if code is some(digits) and is_digits(number) {
    "+{digits}{number.trim_prefix("0")}"
  } else {
    number
  }
}

// It builds no text, since each turn asks it of every case that's waiting for a line.
pub fn is_same_number(first: Str, second: Str, code: CountryCode?) -> Bool {
  claim result == same_in_full(first, second, code)
  claim never panics
  claim terminates

  // With no code, numbers are compared just as they're spelled.
  claim if code is none { result == (first == second) }

  digits = code else return first == second
  match (after_code(first, digits), after_code(second, digits)) {
    (some(one), some(other)) => one == other
    (none, none) => first == second
    else => false
  }
}

// Returns what follows + and this code in a number's full form, if that's how it begins.
fn after_code(number: Str, code: CountryCode) -> Str? {
  from number

  claim match result {
    some(rest) => in_full(number, code) == ['+'] + code.bytes + rest.bytes
    none =>
      in_full(number, code) == number.bytes and not (['+'] + code.bytes).is_prefix_of(number.bytes)
  }

  if is_digits(number) { return number.trim_prefix("0") }
  (try number.strip_prefix("+")).strip_prefix(code)
}

pub spec fn same_in_full(first: Str, second: Str, code: CountryCode?) -> Bool {
  in_full(first, code) == in_full(second, code)
}

spec fn in_full(number: [u8], code: CountryCode?) -> [u8] {
  opaque
  digits = code else return number
  if number.size == 0 or any byte in number { byte is not '0'..='9' } { return number }
  ['+'] + digits.bytes + if number[0] == '0' { number[1..] } else { number }
}

// Whoever is rung is known when they call back, by the number that was dialed or the one enrolled.
pub proof fn own_phone_is_known(enrolled: Str, code: CountryCode?) {
  claim is_same_number(enrolled, enrolled, code)
  claim is_same_number(full_form(enrolled, code), enrolled, code)
  claim is_same_number(enrolled, full_form(enrolled, code), code)
}

// Two numbers that each have a country code are never taken for one another.
pub proof fn other_phones_stay_apart(first: Str, second: Str, code: CountryCode?) {
  require first.starts_with("+"), second.starts_with("+"), first != second
  claim not is_same_number(first, second, code)
}
