// Spells saved games by hand, so that what the tests expect doesn't come from saving.stet.
import json

pub data Dialled { errand: Text, keys: Text }

pub fn about(errand: Str, calls: [Text]) -> List<Dialled> {
  calls.map(keys => Dialled { errand, keys })
}

pub fn pen(calls: [Text]) -> List<Dialled> { about("pen", calls) }

// A game from before there was undo. None of its calls succeeded.
pub const six_card_calls = about("card", ["132", "412", "2139", "21332", "211", "1439*"])

pub fn save_of(calls: [Dialled], edition: Int = 1) -> Text {
  spelled = calls.map(call => {
    `{"errand":` + json.encode(call.errand) + `,"dialled":` + json.encode(call.keys) + "}"
  })

  `{"edition":` + "{edition}" + `,"calls":[` + spelled.join(",") + "]}"
}

test "it's spelled just as the game saved it before it had undo" {
  expect save_of(six_card_calls)
    == `{"edition":1,"calls":[{"errand":"card","dialled":"132"},{"errand":"card","dialled":"412"},{"errand":"card","dialled":"2139"},{"errand":"card","dialled":"21332"},{"errand":"card","dialled":"211"},{"errand":"card","dialled":"1439*"}]}`
}
