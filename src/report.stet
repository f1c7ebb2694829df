// Joins the parts of a file in order, numbers their failures, and writes a line for each.
part proofs/listing, proofs/numbers

import ./checker { Findings, Part }
import ./fragments { Fragment, Line }
import ./heading { Heading }
import ./rules { Outcome, below_heading, ended_outcomes, goods, heading_lines }
import ./wording

pub data CheckCounts { good: Size = 0, mistyped: Size = 0, malformed: Size = 0 }

pub spec fn CheckCounts.are_of(self, outcomes: [Outcome]) -> Bool {
  @good == rules.good_count(outcomes)
    and @mistyped == rules.mistyped_count(outcomes)
    and @malformed == rules.malformed_count(outcomes)
}

pub fn CheckCounts.lines(self) -> Int { @good + @mistyped + @malformed }

pub fn CheckCounts.summary(self) -> Text {
  lines = @lines().with_noun("line", "lines")
  failures = "{@mistyped.with_commas()} mistyped, {@malformed.with_commas()} malformed"
  "{lines}: {@good.with_commas()} good, {failures}"
}

// The report is written when a buffer of this size may have no room for another line.
const buffer_size = 64 * 1024
const longest_line = 256

pub type Report {
  pub readonly has_heading: Bool,
  listing: Listing,
  unfinished: Fragment = Fragment.new(:stocktake),  // The start of a line whose end hasn't arrived
  pub readonly text: ProofOnly<List<u8>> = proof_only([]),  // All the parts so far
}
  claim (@listing.heading is :expected) == (@has_heading and not @text.has('\n'))
  claim @listing.heading.lines
    == if @text.has('\n') { heading_lines(@text, @has_heading) } else { 0 }
  claim @listing.heading.lines <= ended_outcomes(@text).size
  claim @listing.lists([], ended_outcomes(@text)[@listing.heading.lines..])
  claim @unfinished.whole == rules.unended(@text) and @unfinished.source is :stocktake

// A report that has been written to its end.
pub type Finished {
  pub readonly has_heading: Bool,
  pub readonly counts: CheckCounts,
  pub readonly text: ProofOnly<List<u8>>,     // All the parts that were added
  pub readonly written: ProofOnly<List<u8>>,  // All that was passed to `write`
}
  // The report and the counts are those of checking one line at a time.
  claim @written == rules.report_below_heading(@text, @has_heading)
  claim @counts.are_of(below_heading(@text, @has_heading))

pub fn Report.new(has_heading: Bool) -> Report {
  claim result.text == [] and result.has_heading == has_heading

  Report { has_heading, listing: Listing { heading: Heading.new(has_heading) } }
}

// Writes the failures among the lines that end in the file's next part.
pub fn Report.add<E>(edit self, part: Part, write: fn([u8]) fails E) {
  claim if succeeds { @text == old @text + part.text }
  claim @has_heading == old @has_heading

  // These are copies, so that the Report's claims still hold if a write fails partway.
  var listing = @listing, unfinished = copy @unfinished
  var buffer = List<u8>()
  buffer.reserve(buffer_size)
  spec all = @text + part.text
  proof checker.texts_join(@text, part.text)
  proof rules.top_line_stays(@text, part.text)
  if part.head is some(head) {
    unfinished.append(head)
    listing.add_line(unfinished.line(is_ended: true), edit buffer, write)
    unfinished.clear()
  }

  spec skipped = listing.heading.lines
  prove all.has('\n') == (@text.has('\n') or part.text.has('\n'))
  prove skipped == if all.has('\n') { heading_lines(all, @has_heading) } else { 0 }
  prove listing.outcomes + part.findings.outcomes() == ended_outcomes(all)[skipped..]
  listing.add(part.findings, edit buffer, write)
  listing.flush(edit buffer, write)
  unfinished.append(part.tail)
  self = Report { has_heading: @has_heading, listing, unfinished, text: proof_only(all) }
}

// Checks the last line, if it had no line ending.
pub fn Report.finish<E>(take self, write: fn([u8]) fails E) -> Finished {
  claim if succeeds { result.text == @text and result.has_heading == @has_heading }

  var listing = copy @listing, buffer = List<u8>()
  proof rules.top_line_stays(@text, [])
  if not @unfinished.is_empty() {
    listing.add_line(@unfinished.line(is_ended: false), edit buffer, write)
  }

  prove listing.heading.lines == heading_lines(@text, @has_heading)
  prove listing.lists(buffer, below_heading(@text, @has_heading))
  listing.flush(edit buffer, write)
  Finished {
    has_heading: @has_heading,
    counts: listing.counts,
    text: @text,
    written: listing.written,
  }
}

// How far a report has got.
type Listing {
  heading: Heading,
  counts: CheckCounts = CheckCounts {},
  outcomes: ProofOnly<List<Outcome>> = proof_only([]),  // Of the lines below any heading
  written: ProofOnly<List<u8>> = proof_only([]),
}

spec fn Listing.lists(self, buffer: [u8], outcomes: [Outcome]) -> Bool {
  @outcomes == outcomes
    and @counts.are_of(outcomes)
    and @written + buffer == rules.entries(@heading.lines, outcomes)
}

// This is the only call of `write`, so `written` is all that it's given.
fn Listing.flush<E>(edit self, edit buffer: List<u8>, write: fn([u8]) fails E) {
  write(buffer)
  @written = proof_only(@written + buffer)
  buffer.clear()
}

// Adds a line from the edge of a part, which is where the file's first line always is.
fn Listing.add_line<E>(edit self, line: Line, edit buffer: List<u8>, write: fn([u8]) fails E) {
  proved require @lists(buffer, @outcomes), @heading is not :expected or @outcomes == []

  spec added = if (old @heading).would_skip(line) { [] } else { [rules.outcome(line.whole)] }
  claim if succeeds { @lists(buffer, old @outcomes + added) }
  claim @heading == (old @heading).after(line)

  if not @heading.skips(line) { @add(Findings.of_line(line), edit buffer, write) }
}

fn Listing.add<E>(edit self, findings: Findings, edit buffer: List<u8>, write: fn([u8]) fails E) {
  proved require @lists(buffer, @outcomes)
  claim if succeeds { @lists(buffer, old @outcomes + findings.outcomes()) }
  claim @heading == old @heading

  spec earlier = @outcomes
  spec skipped = @heading.lines
  first_number = @heading.lines + @counts.lines()
  var number = first_number, mistyped = 0, at: Size = 0, numbering = Numbering {}
  spec var done = earlier
  proof counts_add_up(earlier)
  proof unfold checker.unpacked(findings.failures[..0], findings.quoted[..0])
  for index, failure in findings.failures {
    invariant at == checker.quoted_size(findings.failures[..index]) and at <= findings.quoted.size
    invariant done == earlier + checker.unpacked(findings.failures[..index], findings.quoted[..at])
    invariant number == skipped + done.size and numbering.thousand <= number
    invariant @heading == old @heading and @counts == old @counts
    invariant rules.mistyped_count(done) == @counts.mistyped + mistyped
    invariant rules.malformed_count(done) == @counts.malformed + index - mistyped
    invariant @written + buffer == rules.entries(skipped, done)

    proof next_failure(findings, index, at)
    spec found = Outcome {
      problem: wording.problem_for(failure.reason),
      quoted: findings.quoted[at..at + failure.quoted_size],
    }

    proof failure_is_entered(skipped, done, failure.good_before, found)
    spec done = done + goods(failure.good_before) + [found]

    number += Int(failure.good_before) + 1
    mistyped += Int(failure.reason == wording.mistyped)
    numbering.start_line(number, edit buffer)
    wording.extend_short(edit buffer, findings.quoted[at..], failure.quoted_size, 16)
    at += failure.quoted_size
    wording.extend_verdict(edit buffer, failure.reason)
    prove @written + buffer == rules.entries(skipped, done)
    if buffer.size > buffer_size - longest_line { @flush(edit buffer, write) }
  }

  prove findings.failures[..findings.failures.size] == findings.failures
    and findings.quoted[..at] == findings.quoted
  prove earlier + findings.outcomes() == done + goods(findings.good_after)
  proof goods_are_not_entered(skipped, done, findings.good_after)
  proof counts_add_up(done)
  @counts.good += number - first_number - findings.failures.size + findings.good_after
  @counts.mistyped += mistyped
  @counts.malformed += findings.failures.size - mistyped
  @outcomes = proof_only(earlier + findings.outcomes())
}

// Failures that are near each other share all but the last three digits of their line numbers, so
// the words up to there are kept ready.
type Numbering {
  thousand: Int = 0,    // The multiple of 1,000 that `lead` is for
  lead: List<u8> = [],  // "line 12" for the lines from 12,000 to 12,999, and then padding
  lead_size: Size = 0,
}
  claim @thousand >= 0 and @thousand % 1000 == 0 and @lead_size <= @lead.size
  claim @thousand == 0 or @lead[..@lead_size] == "line " + signed_decimal(@thousand / 1000)

// Each has three digits, a colon, a space and the opening quote, and then two bytes of padding.
type LastDigits { of: [[u8; 8]; 1000] }
  claim every n in 0..1000 { @of[n][..6] == three_digits(n) + ": \"" }

const last_digits = make_last_digits()

fn make_last_digits() -> LastDigits {
  var of = [[u8(0); 8]; 1000]
  for n in 0..1000 {
    of[n] = [u8('0' + n / 100), u8('0' + n / 10 % 10), u8('0' + n % 10), ':', ' ', '"', ' ', ' ']
  }

  LastDigits { of }
}

// Writes a line of the report up to its opening quote. The numbers have to come in order.
inline fn Numbering.start_line(edit self, number: Int, edit text: List<u8>) {
  proved require number >= @thousand
  claim text == old text + rules.line_start(number)
  claim @thousand <= number

  if number < 1000 { return text.extend("line {number}: \"") }

  if number - @thousand >= 1000 {
    @thousand = number - number % 1000
    @lead.clear()
    @lead.extend("line ")
    @lead.extend_number(number / 1000, 10)
    @lead_size = @lead.size
    @lead.extend([0; 16])
  }

  proof last_three_digits(number)
  wording.extend_short(edit text, @lead, @lead_size, 16)
  wording.extend_short(edit text, last_digits.of[number - @thousand], 6, 8)
}
