// The shop's stock list: the labels that should be on the shelves, and where.
import ./fragments { Line }
import ./heading { Heading }
import ./label { Digits }
import ./rules
import ./stock_rules { is_good_list, is_listed, label_in, place_in }

pub type Refusal =
  | empty
  | lone_cr(line: Int)
  | bad_label(line: Int)
  | duplicate(line: Int, first: Int)

pub fn Refusal.message(self) -> Text {
  match self {
    :empty => "the stock list is empty"
    :lone_cr(line) => "stock list line {line}: has a CR without an LF"
    :bad_label(line) => "stock list line {line}: not a good label"
    :duplicate(line, first) => "stock list line {line}: already on line {first}"
  }
}

// The labels are in the list's order. Each has its place, which may be empty.
pub type StockList {
  pub readonly places: Map<Digits, List<u8>> = Map(),
  pub readonly heading: Heading,
  pub readonly lines: ProofOnly<List<List<u8>>> = proof_only([]),  // All the other lines
}
  claim if @heading is :expected { @lines == [] }
  claim @places.size == @lines.size and is_good_list(@lines)
  claim every line in @lines { not rules.has_lone_cr(line) }
  claim every at in 0..@lines.size { @places.key_at(at) == label_in(@lines[at]) }
  claim every at in 0..@lines.size { @places.value_at(at) == place_in(@lines[at]) }

pub fn StockList.new(has_heading: Bool) -> StockList {
  claim result.heading == Heading.new(has_heading) and result.lines == []

  StockList { heading: Heading.new(has_heading) }
}

// Takes the list's next line.
pub fn StockList.add(edit self, line: Line) {
  proved require line.source is :stock_list
  claim @heading == (old @heading).after(line)
  claim if (old @heading).would_skip(line) {
    succeeds and @lines == old @lines
  } else {
    succeeds == is_addable(old @lines, line.whole)
      and (fails or @lines == old @lines + [line.whole])
  }

  if not @heading.skips(line) { @add_label(line) }
}

spec fn is_addable(list: [List<u8>], line: [u8]) -> Bool {
  not rules.has_lone_cr(line)
    and label.is_label(label_in(line))
    and not is_listed(list, label_in(line))
}

fn StockList.add_label(edit self, line: Line) {
  proved require line.source is :stock_list, @heading is not :expected
  claim succeeds == is_addable(old @lines, line.whole)
  claim if succeeds { @lines == old @lines + [line.whole] }
  claim @heading == old @heading

  // A refusal names rows of the sheet, whose first is any heading.
  spec row = (old @heading).lines + (old @lines).size + 1
  claim if line.has_lone_cr { fails Refusal.lone_cr(_) }
  claim if fails Refusal.lone_cr(named) { named == row }
  claim if fails Refusal.bad_label(named) { named == row }
  claim if fails Refusal.duplicate(named, first) {
    named == row
      and @heading.lines < first < row
      and label_in(@lines[first - @heading.lines - 1]) == label_in(line.whole)
  }

  number = @heading.lines + @places.size + 1
  if line.has_lone_cr { fail Refusal.lone_cr(number) }  // What follows it may be another label.

  (text, place) = line.kept.cut(',')
  proof fragments.start_is_enough(line)
  if label.problem(text) is not none { fail Refusal.bad_label(number) }

  digits = label.digits_of(text)
  if @places.position(digits) is some(at) {
    fail Refusal.duplicate(number, @heading.lines + at + 1)
  }

  @places[digits] = place else []
  @lines = proof_only(@lines + [line.whole])
}
