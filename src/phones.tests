test "a number that's all digits loses one leading 0, and gets the code even if it begins with it" {
  expect full_form("5550151", "1") == "+15550151"
  expect full_form("02079460001", "44") == "+442079460001"
  expect full_form("00442079460001", "353") == "+3530442079460001"
  expect full_form("15550151", "1") == "+115550151"
  expect full_form("0", "1") == "+1"
}

test "anything else is its own full form" {
  number = each("+15550151", "+05550151", "anonymous", "", "555-0151", "05550151 ", "٥٥٥")
  expect full_form(number, "1") == number
}

test "with no code, every number is its own full form" (number: Text) {
  expect full_form(number, none) == number and full_form("05550151", none) == "05550151"
}
