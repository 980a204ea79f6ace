// A figure as the command line asks for it.
import ./shown { Number }
import ./slice { Figure }

pub type Request = written(Figure) | numbered(Number)

pub Request is FromText {
  misfit = "must be a formula and a line, as in tonnage:120, or a number, as in 120.2"

  fn read(text: Str) -> Request? {
    (typed, some(digits)) = text.cut_last(':') else return :numbered(try number_in(text))
    if typed.is_blank() { return none }
    :written(Figure { formula: typed.trim(), line: try digits.to_int() })
  }
}

pub Request is Shown {
  fn text(self) -> Text {
    match self {
      :written(figure) => "{figure}"
      :numbered(number) => "{number}"
    }
  }
}

fn number_in(text: Str) -> Number? {
  (first, second) = text.cut('.')
  line = try first.parse_digits(10)
  digits = second else return Number { line, position: none }
  Number { line, position: try digits.parse_digits(10) }
}

expect Request.read(" a[:2] :9") == :written(Figure { formula: "a[:2]", line: 9 })
expect Request.read("94.2:9") == :written(Figure { formula: "94.2", line: 9 })
expect Request.read("94.10") == :numbered(Number { line: 94, position: 10 })
expect Request.read("94") == :numbered(Number { line: 94, position: none })

expect ["", "a", "a:", " :9", "a:9.2", "94.", ".2", "94.2.1", "94.-1"].all(
  text => Request.read(text) is none
)
