// Writes keys as text, with a symbol for each, and reads them back.

// A key that has a symbol of its own.
pub trait Spelled {
  symbol(self) -> Char
    claim Int(result) < 128

  of_symbol(symbol: Char) -> Self?
    claim every key: Self { (result == key) == (key.symbol() == symbol) }
}

pub spec fn spells<K: Spelled>(text: Str, keys: [K]) -> Bool {
  text.size == keys.size and every at, key in keys { Int(text[at]) == Int(key.symbol()) }
}

// Writes keys as they'd be typed, such as "13*2".
pub fn spell<K: Spelled>(keys: [K]) -> Text {
  claim spells(result, keys)

  var text = ""
  for key in keys { text.push_char(key.symbol()) }

  text
}

// Reads what `spell` wrote. Returns none if the text has any other symbol.
pub fn parse<K: Spelled + Equal>(text: Str) -> List<K>? {
  claim if result is some(keys) { spells(text, keys) }
  claim every keys: [K] {
    if spells(text, keys) { result == keys }
  }

  var keys = List<K>()
  for byte in text.bytes { keys.push(try K.of_symbol(Char(byte))) }

  keys
}
