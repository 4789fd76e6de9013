test "details are tidied as they're read" {
  details = Details.read(" Ann  Lee ", " Ann@Example.org ", " 07700 900123", "4 Mill Lane\nAshby")
  expect details.name == "Ann Lee"
  expect details.destination(:email) == "ann@example.org"
  expect details.destination(:post) == "4 Mill Lane, Ashby"
  expect details.destination(:text) == "07700 900123"
  expect details.destination(:phone) == "07700 900123"
}

test "only the name is needed" {
  details = Details.read("Ann", " ", "", "")
  expect Channel.all.all(channel => details.destination(channel) is none)
  expect Details.read(" - ", "ann@example.org", "", "") fails :no_name
}

test "a mistyped email address or phone number is refused" {
  expect Details.read("Ann", "ann.example.org", "", "") fails :bad_email
  expect Details.read("Ann", "", "12345", "") fails :bad_phone
  expect Details.read("Ann", "", "ask Tom on 07700 900123", "") fails :bad_phone
}

test "a phone number is recognised with or without its country's code" {
  expect phone_key("+44 7700 900123") == phone_key("(07700) 900-123")
  expect phone_key("07700 900123") != phone_key("07700 900124")
}
