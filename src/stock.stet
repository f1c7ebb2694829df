// The shop's stock list: the labels that should be on the shelves, and where.
import ./checker
import ./label { Digits }

pub type Refusal = empty | bad_label(line: Int) | duplicate(line: Int, first: Int)

pub fn Refusal.message(self) -> Text {
  match self {
    :empty => "the stock list is empty"
    :bad_label(line) => "stock list line {line}: not a good label"
    :duplicate(line, first) => "stock list line {line}: already on line {first}"
  }
}

// The labels are in the list's order. Each has the start of its place, which may be empty.
pub type StockList { pub readonly places: Map<Digits, List<u8>> = Map() }

pub fn StockList.new() -> StockList { StockList {} }

// Adds the list's next line, which comes without its line ending.
pub fn StockList.add(edit self, line: [u8]) {
  number = @places.size + 1
  (text, place) = line.cut(',')
  if label.problem(text) is not none { fail Refusal.bad_label(number) }

  digits = label.digits_of(text)
  if @places.position(digits) is some(at) { fail Refusal.duplicate(number, at + 1) }

  @places[digits] = (place else []).first_items(checker.kept_size)
}
