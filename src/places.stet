// Everywhere that a call can be. What's said in each place is in its department's file.

// `refusal` is the department's answer to a button that does nothing.
pub table Department | title: Str         | refusal: Str {
  delight            | "Customer Delight" | "What a wonderful choice! It isn't one of the options."
  sales              | "Sales"            | "That option has sold out."
  security           | "Security"         | "That is just what an impostor would press."
  international      | "International"    | "Pardon? Scusi? That number is foreign to us."
  legacy             | "Legacy Systems"   | "SYNTAX ERROR."
  legal              | "Legal"            | "That key is without merit."
}

// A call ends when it reaches a clerk or a dead end.
pub type Kind = menu | clerk | dead_end

pub table Place   | department: Department | kind: Kind | title: Str {
  main            | :delight               | :menu      | "Main menu"
  everyday        | :delight               | :menu      | "Everyday banking"
  branch          | :delight               | :menu      | "Your local branch"
  doreen          | :delight               | :clerk     | "Doreen"
  cards           | :delight               | :menu      | "Cards"
  accounts        | :delight               | :menu      | "Accounts"
  office_closed   | :delight               | :dead_end  | "Office hours"
  telephone_help  | :delight               | :menu      | "Telephone help"
  hold            | :delight               | :menu      | "On hold"
  still_on_hold   | :delight               | :menu      | "Still on hold"
  call_back       | :delight               | :dead_end  | "We'll call you"
  feelings        | :delight               | :menu      | "Your feelings"
  whale           | :delight               | :menu      | "The Calm Space"
  survey          | :delight               | :dead_end  | "Our survey"
  hugh            | :delight               | :menu      | "Hugh"
  beryl           | :delight               | :clerk     | "Beryl"
  sales           | :sales                 | :menu      | "Exciting offers"
  offer           | :sales                 | :menu      | "The Platinum offer"
  are_you_sure    | :sales                 | :menu      | "Are you sure?"
  platinum        | :sales                 | :dead_end  | "Welcome to Platinum"
  retention       | :sales                 | :menu      | "Retention"
  gavin           | :sales                 | :clerk     | "Gavin"
  business        | :sales                 | :menu      | "Business banking"
  boardroom       | :sales                 | :menu      | "The Boardroom"
  security        | :security              | :menu      | "Security"
  safety_tips     | :security              | :menu      | "Staying safe"
  password        | :security              | :menu      | "Question one"
  first_pet       | :security              | :menu      | "Question two"
  cleared         | :security              | :menu      | "You are you"
  fraud           | :security              | :menu      | "Fraud Helpline"
  confession      | :security              | :dead_end  | "Confessions"
  raj             | :security              | :clerk     | "Raj"
  international   | :international         | :menu      | "International"
  whereabouts     | :international         | :menu      | "Your whereabouts"
  overseas        | :international         | :menu      | "Overseas callers"
  ingrid          | :international         | :clerk     | "Ingrid"
  customs         | :international         | :menu      | "Customs"
  currency        | :international         | :menu      | "Currency"
  ottoline        | :international         | :clerk     | "Ottoline"
  legacy          | :legacy                | :menu      | "TELEBANK 2000"
  directory       | :legacy                | :menu      | "DIRECTORY"
  notices         | :legacy                | :menu      | "STAFF NOTICES"
  extension       | :legacy                | :menu      | "EXTENSION __"
  extension_five  | :legacy                | :menu      | "EXTENSION 5_"
  extension_eight | :legacy                | :menu      | "EXTENSION 8_"
  fax             | :legacy                | :dead_end  | "FAX MACHINE"
  stan            | :legacy                | :clerk     | "Stan"
  legal           | :legal                 | :menu      | "Legal"
  preferences     | :legal                 | :menu      | "Marketing preferences"
  terms           | :legal                 | :menu      | "Terms and conditions"
  more_terms      | :legal                 | :menu      | "Further conditions"
  bereavement     | :legal                 | :menu      | "Bereavement"
  estates         | :legal                 | :menu      | "The late customer"
  morwenna        | :legal                 | :clerk     | "Morwenna"
}

// What a place is called on the screen, and in a search.
pub fn Place.heading(self) -> Text { "{@department.title}: {@title}" }
