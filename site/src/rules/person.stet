// A supporter: who they are, how to reach them, and all that they have said.
import email { Email }
import json { Json }
import ./address { Address }
import ./permission { Channel }
import ./spelling
import ./statement { Statement }

// A person's position in the book, from which nobody is ever removed.
pub type PersonId = Int

// A record is closed and never deleted, since a deleted refusal couldn't stop an old sign-up list.
pub table Closure | label: Str {
  left            | "Asked to leave"
  died            | "Has died"
  lost_touch      | "Gone away"
  mistake         | "Added by mistake"
}

pub data Details is Json {
  name: Text,
  email: Email? = none,
  phone: Text? = none,
  address: Address? = none,
  groups: List<Text> = [],
}

pub data Person is Json {
  key id: PersonId,
  details: Details,
  statements: List<Statement> = [],
  closure: Closure? = none,
}

// Where a message by this channel would go.
pub fn Details.destination(self, channel: Channel) -> Text? {
  match channel {
    :email => @email.map(email => "{email}")
    :post => @address?.line
    :text | :phone => @phone
  }
}

pub fn Details.lives_at(self, address: Address) -> Bool { @address?.key == address.key }

// The address that they would leave, if theirs became this one. Another spelling is no move.
pub fn Details.home_left_for(self, address: Address?) -> Address? {
  if @address?.key == address?.key { none } else { @address }
}

// Whether a message by this channel would go to `destination`, however that's spelled.
pub fn Details.is_reached_at(self, channel: Channel, destination: Str) -> Bool {
  match channel {
    :email => @email is not none and @email == Email.read(destination)
    :post => Address.read(destination) is some(address) and @lives_at(address)
    :text | :phone => @phone is some(number) and phone_key(number) == phone_key(destination)
  }
}

pub type DetailsProblem = no_name | bad_email | bad_phone

pub DetailsProblem is Shown {
  fn text(self) -> LogLine {
    match self {
      :no_name => "A supporter needs a name."
      :bad_email => "That isn’t an email address."
      :bad_phone => "That isn’t a phone number."
    }
  }
}

// Reads details as they were typed or pasted. All but the name may be blank.
pub fn Details.read(name: Str, email: Str, phone: Str, address: Str) -> Details {
  if spelling.key(name).is_empty() { fail DetailsProblem.no_name }
  var details = Details { name: spelling.tidy(name), address: Address.read(address) }
  (tidy_email, tidy_phone) = (spelling.tidy(email), spelling.tidy(phone))
  if not tidy_email.is_empty() {
    details.email = Email.read(tidy_email) else fail DetailsProblem.bad_email
  }

  if not tidy_phone.is_empty() {
    if not is_phone_number(tidy_phone) { fail DetailsProblem.bad_phone }
    details.phone = tidy_phone
  }

  details
}

pub fn is_phone_number(text: Str) -> Bool {
  7 <= count_digits(text) <= 15
    and text.bytes.all(byte => byte.is_digit() or byte is ' ' | '+' | '-' | '.' | '(' | ')')
}

// Where nothing says that a cell is a phone number, a shorter one may be a date or a reference.
pub fn is_full_phone_number(text: Str) -> Bool {
  is_phone_number(text) and count_digits(text) >= 10
}

fn count_digits(text: Str) -> Int { text.bytes.count(byte => byte.is_digit()) }

// A number's last nine digits, which are the same with or without a country's code.
pub fn phone_key(phone: Str) -> List<u8> {
  digits = phone.bytes.filter(byte => byte.is_digit())
  digits[max(0, digits.size - 9)..]
}
