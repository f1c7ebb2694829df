// Ticks a stocktake's lines off against the stock list, and words the report on what's left over.
import ./checker
import ./label { Digits }
import ./report
import ./slips
import ./stock { StockList }

pub data Counts {
  found: Size = 0,
  repeated: Size = 0,
  unlisted: Size = 0,
  mistyped: Size = 0,
  malformed: Size = 0,
}

pub fn Counts.lines(self) -> Int { @found + @repeated + @unlisted + @mistyped + @malformed }

// What a line of the stocktake turns out to be.
type Finding = found | repeated(first: Int) | unlisted | wrong(label.Problem)

fn Counts.add(edit self, finding: Finding) {
  match finding {
    :found => @found += 1
    :repeated(_) => @repeated += 1
    :unlisted => @unlisted += 1
    :wrong(:wrong_check_digits) => @mistyped += 1
    :wrong(:stray_character(_) | :too_short | :too_long) => @malformed += 1
  }
}

pub type Tally {
  stock: StockList,
  found_on: List<Int?>,             // The number of the first line that has each listed label
  hints: Map<Digits, Int> = Map(),  // The first wrong line that's one slip from a listed label
  pub readonly counts: Counts = Counts {},
}

pub fn Tally.new(take stock: StockList) -> Tally {
  found_on: List<Int?> = List.filled(stock.places.size, none)
  Tally { stock, found_on }
}

// Takes the stocktake's next line, without its line ending, and adds any report on it to `text`.
pub fn Tally.add(edit self, line: [u8], edit text: List<u8>) {
  number = @counts.lines() + 1
  finding = @tick_off(number, line)
  if finding is :wrong(_) { @add_hints(number, line) }
  extend_entry(edit text, number, line, finding)
}

fn Tally.tick_off(edit self, number: Int, line: [u8]) -> Finding {
  finding: Finding = if label.problem(line) is some(problem) {
    :wrong(problem)
  } else if @stock.places.position(label.digits_of(line)) is some(at) {
    if @found_on[at] is some(first) {
      :repeated(first)
    } else {
      @found_on[at] = number
      :found
    }
  } else {
    :unlisted
  }

  @counts.add(finding)
  finding
}

// Only listed labels get a hint, so that memory doesn't grow with the stocktake.
fn Tally.add_hints(edit self, number: Int, line: [u8]) {
  for near in slips.labels_near(line) {
    if @stock.places.has(near) and not @hints.has(near) { @hints[near] = number }
  }
}

fn extend_entry(edit text: List<u8>, number: Int, line: [u8], finding: Finding) {
  match finding {
    :found => {}
    :repeated(first) => {
      start_entry(edit text, number, line)
      text.extend(" repeated: first on line {first}\n")
    }
    :unlisted => {
      start_entry(edit text, number, line)
      text.extend(" unlisted: not on the stock list\n")
    }
    :wrong(problem) => {
      start_entry(edit text, number, line)
      report.extend_verdict(edit text, checker.reason_for(problem))
    }
  }
}

fn start_entry(edit text: List<u8>, number: Int, line: [u8]) {
  text.extend("line {number}: \"")
  checker.quote(line, edit text)
}

pub fn Tally.listed(self) -> Size { @stock.places.size }

// Adds a line to `text` if the label at this position in the list hasn't been found.
pub fn Tally.report_if_missing(self, at: Size, edit text: List<u8>) {
  require at < @listed()

  if @found_on[at] is not none { return }

  digits = @stock.places.key_at(at)
  text.extend("missing: \"")
  text.extend(digits)
  text.push('"')
  place = @stock.places.value_at(at)
  if not place.is_empty() {
    text.extend(" at \"")
    checker.quote(place, edit text)
  }

  if @hints.get(digits) is some(number) { text.extend(", maybe line {number}") }
  text.push('\n')
}

pub fn Tally.is_perfect(self) -> Bool {
  @counts.found == @counts.lines() and @counts.found == @listed()
}

pub fn Tally.summary(self) -> Text {
  findings = [
    "{@counts.found.with_commas()} found",
    "{@counts.repeated.with_commas()} repeated",
    "{@counts.unlisted.with_commas()} unlisted",
    "{@counts.mistyped.with_commas()} mistyped",
    "{@counts.malformed.with_commas()} malformed",
  ].join(", ")

  missing = @listed() - @counts.found
  lines = @counts.lines().with_noun("line", "lines")
  "{lines}: {findings}; {@listed().with_commas()} listed, {missing.with_commas()} missing"
}
