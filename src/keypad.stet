// The buttons on the caller's telephone.
import ./spelling { Spelled }

pub table Button | symbol: Char {
  one            | '1'
  two            | '2'
  three          | '3'
  four           | '4'
  five           | '5'
  six            | '6'
  seven          | '7'
  eight          | '8'
  nine           | '9'
  zero           | '0'
  star           | '*'
}

pub Button is Spelled {
  fn symbol(self) -> Char { @symbol }
  fn of_symbol(symbol: Char) -> Button? {
    Button.all.first_where(button => button.symbol == symbol)
  }
}
