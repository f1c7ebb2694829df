// Ticks a stocktake's lines off against the stock list, and words the report on what's left over.
part proofs/tallies

import ./fragments { Line }
import ./heading { Heading }
import ./label { Digits }
import ./places
import ./rules
import ./slips
import ./stock { StockList }
import ./stock_rules { first_slip, is_listed, is_one_slip, label_in }
import ./wording

pub data ReconcileCounts {
  found: Size = 0,
  repeated: Size = 0,
  unlisted: Size = 0,
  mistyped: Size = 0,
  malformed: Size = 0,
}

pub fn ReconcileCounts.lines(self) -> Int {
  @found + @repeated + @unlisted + @mistyped + @malformed
}

// What a line of the stocktake turns out to be.
type Finding = found(position: Size) | repeated(first: Int) | unlisted | wrong(label.Problem)

fn ReconcileCounts.add(edit self, finding: Finding) {
  match finding {
    :found(_) => @found += 1
    :repeated(_) => @repeated += 1
    :unlisted => @unlisted += 1
    :wrong(:wrong_check_digits) => @mistyped += 1
    :wrong(:stray_character(_) | :too_short | :too_long) => @malformed += 1
  }
}

pub type Tally {
  pub readonly stock: StockList,
  found_on: List<Int?>,             // The number of the first line that has each listed label
  hints: Map<Digits, Int> = Map(),  // The first wrong line that's one slip from a listed label
  pub readonly heading: Heading,
  pub readonly counts: ReconcileCounts = ReconcileCounts {},
  pub readonly typed: ProofOnly<List<List<u8>>> = proof_only([]),  // All the other lines so far
}
  claim if @heading is :expected { @typed == [] }
  claim are_first_lines(@found_on, @stock.lines, @heading.lines, @typed)
  claim are_first_slips(@hints, @stock, @heading.lines, @typed)
  claim @counts.are_of(@stock.lines, @typed)
  claim @counts.found == @found_on.count(number => number is not none)
  claim (@counts.found == @typed.size) == has_no_extras(@stock.lines, @typed)

pub fn Tally.new(take stock: StockList, has_heading: Bool) -> Tally {
  claim result.heading == Heading.new(has_heading) and result.typed == []
  claim identical(result.stock, old stock)

  found_on: List<Int?> = List.filled(stock.places.size, none)
  Tally { stock, found_on, heading: Heading.new(has_heading) }
}

// Takes the stocktake's next line, and adds any report on it to `text`.
pub fn Tally.add(edit self, line: Line, edit text: List<u8>) {
  claim @heading == (old @heading).after(line) and identical(@stock, old @stock)
  claim if (old @heading).would_skip(line) {
    @typed == old @typed and text == old text
  } else {
    @typed == old @typed + [line.whole]
      and text == old text + stock_rules.entry(@stock.lines, @heading.lines, old @typed, line.whole)
  }

  if not @heading.skips(line) { @tick_off(line, edit text) }
}

inline fn Tally.tick_off(edit self, line: Line, edit text: List<u8>) {
  proved require @heading is not :expected
  claim @typed == old @typed + [line.whole] and identical(@stock, old @stock)
  claim @heading == old @heading
  claim text == old text + stock_rules.entry(@stock.lines, @heading.lines, old @typed, line.whole)

  number = @heading.lines + @counts.lines() + 1
  finding = @finding_for(line.kept)
  proof fragments.start_is_enough(line)
  proof extras_after(@stock.lines, @typed, line.whole)
  prove (finding is :found(_))
    == (is_listed(@stock.lines, line.whole) and not @typed.has(line.whole))
  extend_entry(edit text, number, line.kept, finding)
  match finding {
    :found(position) => @found_on[position] = number
    :wrong(_) => add_hints(edit @hints, @stock, number, line.kept)
    :repeated(_) | :unlisted => {}
  }

  @counts.add(finding)
  @typed = proof_only(@typed + [line.whole])
}

fn Tally.finding_for(self, line: [u8]) -> Finding {
  claim result.is_true_of(line, @stock.lines, @heading.lines, @typed)

  if label.problem(line) is some(problem) { return :wrong(problem) }

  position = @stock.places.position(label.digits_of(line)) else return :unlisted
  if @found_on[position] is some(first) { :repeated(first) } else { :found(position) }
}

// Only listed labels get a hint, so that memory doesn't grow with the stocktake.
fn add_hints(edit hints: Map<Digits, Int>, stock: StockList, number: Int, line: [u8]) {
  claim every meant: Digits {
    hints.get(meant)
      == if not (old hints).has(meant) and stock.places.has(meant) and is_one_slip(meant, line) {
        some(number)
      } else {
        (old hints).get(meant)
      }
  }

  labels = slips.labels_near(line)
  for done, near in labels {
    invariant every meant: Digits {
      hints.get(meant)
        == if not (old hints).has(meant) and stock.places.has(meant) and labels[..done].has(meant) {
          some(number)
        } else {
          (old hints).get(meant)
        }
    }

    if stock.places.has(near) and not hints.has(near) { hints[near] = number }
  }
}

fn extend_entry(edit text: List<u8>, number: Int, line: [u8], finding: Finding) {
  match finding {
    :found(_) => {}
    :repeated(first) => {
      start_entry(edit text, number, line)
      text.extend(" repeated: first on line {first}\n")
    }
    :unlisted => {
      start_entry(edit text, number, line)
      text.extend(" unlisted: not on the stock list\n")
    }
    :wrong(problem) => {
      start_entry(edit text, number, line)
      wording.extend_verdict(edit text, wording.reason_for(problem))
    }
  }
}

fn start_entry(edit text: List<u8>, number: Int, line: [u8]) {
  text.extend("line {number}: \"")
  wording.quote(line, edit text)
}

pub fn Tally.listed(self) -> Size { @stock.places.size }

// Adds a line to `text` if the label at this position in the list hasn't been found.
pub fn Tally.report_if_missing(self, at: Size, edit text: List<u8>) {
  require at < @listed()
  claim text == old text + stock_rules.missing_entry(@stock.lines[at], @heading.lines, @typed)

  if @found_on[at] is not none { return }

  digits = @stock.places.key_at(at)
  text.extend("missing: \"")
  text.extend(digits)
  text.push('"')
  place = @stock.places.value_at(at)
  if not place.is_empty() {
    text.extend(" at \"")
    places.show(place, edit text)
    text.push('"')
  }

  if @hints.get(digits) is some(number) { text.extend(", maybe line {number}") }
  text.push('\n')
}

pub fn Tally.is_perfect(self) -> Bool {
  claim result == stock_rules.is_perfect(@stock.lines, @typed)

  @counts.found == @counts.lines() and @counts.found == @listed()
}

pub fn Tally.summary(self) -> Text {
  findings = [
    "{@counts.found.with_commas()} found",
    "{@counts.repeated.with_commas()} repeated",
    "{@counts.unlisted.with_commas()} unlisted",
    "{@counts.mistyped.with_commas()} mistyped",
    "{@counts.malformed.with_commas()} malformed",
  ].join(", ")

  missing = @listed() - @counts.found
  lines = @counts.lines().with_noun("line", "lines")
  "{lines}: {findings}; {@listed().with_commas()} listed, {missing.with_commas()} missing"
}
