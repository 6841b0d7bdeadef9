import ./spelling { buttons_of }

fn reached(dialled: Str) -> Place { dial(buttons_of(dialled)).place }

test "a call starts at the main menu" { expect reached("") == :main }

test "a button that isn't an option changes nothing" { expect reached("173") == :branch }

test "the branch answers only someone who has heard the offer" {
  expect reached("132") == :offer
  expect reached("132332") == :doreen
}

test "going back doesn't make Sales forget" { expect reached("21**132") == :doreen }

test "no button does anything once the call is over" {
  button = each(Button.all)
  ended = dial([:two, :one, :one])
  expect ended.is_over() and ended.after(button) == ended
}

test "the card desk answers only a verified caller" {
  expect reached("112") == :security
  expect reached("31233312") == :raj
}

test "Security forgets a caller who leaves by the front door" {
  expect reached("31231" + "112") == :security
  expect reached("3123**" + "112") == :security
}

test "Security doesn't forget a suspect" { expect reached("311**" + "31") == :fraud }

test "the address desk is open only to a caller who's abroad" {
  expect reached("121") == :office_closed
  expect reached("4122321") == :ingrid
}

test "a caller who's abroad is kept from everyday banking, even after going back" {
  expect reached("412**1") == :international
}

test "an extension needs a rotary telephone, and is dialled backwards" {
  expect reached("9385") == :legacy
  expect reached("1439358") == :fax
  expect reached("1439385") == :stan
}

test "going back in Legacy Systems wipes every department's notes" {
  expect dial(buttons_of("143" + "21**" + "311**" + "412**" + "9*")) == Line.answered()
}

test "only a caller who has opted out can get as far as Retention" {
  expect reached("123") == :offer
  expect reached("522*" + "123") == :retention
}

test "Retention answers a caller who's upset and hasn't heard the offer" {
  expect reached("522*" + "632" + "32") == :gavin
  expect reached("522*" + "123" + "2") == :feelings
  expect reached("21**" + "522*" + "632" + "32") == :sales
}

test "going back from the whale withdraws a huff" {
  expect reached("522*" + "63**" + "1232") == :feelings
}

const accept_terms = "5111*"

test "an appeal needs the terms to be accepted, and then the caller to be verified" {
  expect reached(accept_terms + "31234" + "321") == :morwenna
  expect reached("31234" + "321") == :terms
  expect reached("31234" + "111" + "321") == :estates
}

test "the dead can't be verified, and a suspect is kept from Legal" {
  expect reached("5322" + "31") == :estates
  expect reached("311**" + "5") == :security
}

test "only a business can come home, and only someone who has can change money" {
  expect reached("421") == :currency
  expect reached("412" + "32") == :overseas
  expect reached("2313*" + "12" + "32" + "21") == :ottoline
}

test "a business is kept from International's front door" {
  expect reached("2311" + "4") == :boardroom
}

// Each part earns a claim and ends at the main menu.
const six_claims: List<Text> = ["143", "412**", "2311", "311**", "0322", "632**"]

test "zero reaches Beryl only when all six departments have a claim" {
  expect reached(six_claims.join("") + "0") == :beryl
  left_out = each(0..six_claims.size)
  expect reached((six_claims[..left_out] + six_claims[left_out + 1..]).join("") + "0") == :hugh
}
