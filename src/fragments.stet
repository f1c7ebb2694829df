// Gathers a line that arrives in pieces, and keeps only as much of it as matters.
import ./crs { Crs, crs_of }
import ./label
import ./rules
import ./stock_rules { label_in }
import ./wording

// A line's problem and its report only depend on its start: what's shown, one byte to tell that
// there's more, and one that may turn out to be the CR of a line ending.
const kept_size = wording.shown_size + 2

// Which kind of file a line is from.
pub type Source = stocktake | stock_list

// A line that goes on to a place is kept whole, since all of the place may have to be shown.
spec fn has_place(source: Source, line: [u8]) -> Bool {
  source is :stock_list and line.get(12) == ','
}

spec fn kept_of(source: Source, line: [u8]) -> [u8] {
  if has_place(source, line) { line } else { line.first_items(kept_size) }
}

// The pieces of a line so far.
pub type Fragment {
  pub readonly source: Source,
  kept: List<u8> = [],
  crs: Crs = :no_bytes,
  pub readonly whole: ProofOnly<List<u8>> = proof_only([]),
}
  claim @kept == kept_of(@source, @whole) and @crs == crs_of(@whole)

pub fn Fragment.new(source: Source) -> Fragment {
  claim result.source == source and result.whole == []

  Fragment { source }
}

pub fn Fragment.is_empty(self) -> Bool {
  claim result == (@whole.size == 0)

  @kept.is_empty()
}

pub fn Fragment.add(edit self, more: [u8]) {
  claim @whole == old @whole + more and @source == old @source

  front = more.first_items(max(kept_size - @kept.size, 0))
  @kept.extend(front)
  if @source is :stock_list and @kept.get(label.size) == ',' { @kept.extend(more[front.size..]) }
  @crs = @crs.followed_by(Crs(more))
  @whole = proof_only(@whole + more)
}

// Only a stocktake is read in parts, whose edges have to be joined.
pub fn Fragment.append(edit self, more: Fragment) {
  proved require @source is :stocktake
  claim @whole == old @whole + more.whole and @source == old @source

  @kept.extend(more.kept.first_items(kept_size - @kept.size))
  @crs = @crs.followed_by(more.crs)
  @whole = proof_only(@whole + more.whole)
}

pub fn Fragment.clear(edit self) {
  claim @whole == [] and @source == old @source

  @kept.clear()
  @crs = :no_bytes
  @whole = proof_only([])
}

// Returns the line, once all of it has arrived. `is_ended` says that an LF did too.
pub fn Fragment.line(self, is_ended: Bool) -> Line {
  claim result.whole == if is_ended { rules.without_cr(@whole) } else { @whole }
  claim result.source == @source

  Line {
    source: @source,
    kept: if is_ended { without_cr(@kept) } else { @kept[..] },
    has_lone_cr: @crs.has_lone_cr(is_ended),
    whole: proof_only(if is_ended { rules.without_cr(@whole) } else { @whole }),
  }
}

pub fn without_cr(line: [u8]) -> [u8] {
  claim result == rules.without_cr(line)

  line.strip_suffix("\r") else line
}

// A line that has arrived, without its line ending.
pub type Line {
  pub readonly source: Source,
  pub readonly kept: [u8],         // Its start, or all of it if it has a place
  pub readonly has_lone_cr: Bool,  // Anywhere in it
  pub readonly whole: ProofOnly<List<u8>>,
}
  claim is_enough_of(@kept, @whole) and @has_lone_cr == rules.has_lone_cr(@whole)
  claim if has_place(@source, @whole) { @kept == @whole }

// `start` has all that's shown of the line, and one byte more if there is one.
spec fn is_enough_of(start: [u8], line: [u8]) -> Bool {
  start.is_prefix_of(line) and start.size >= min(line.size, wording.shown_size + 1)
}

// What's kept of a line gets the same answers as all of it would.
pub proof fn start_is_enough(line: Line) {
  claim label.problem_of(line.kept) == label.problem_of(line.whole)
  claim rules.quoted(line.kept) == rules.quoted(line.whole)
  claim rules.outcome(line.kept) == rules.outcome(line.whole)
  claim rules.is_like_label(line.kept) == rules.is_like_label(line.whole)
  claim line.kept == line.whole or line.kept.size > wording.shown_size

  // So does what's before its first comma, and a good line of the stock list loses nothing.
  spec listed = label_in(line.whole)
  claim rules.is_like_label(label_in(line.kept)) == rules.is_like_label(listed)
  claim label.is_label(label_in(line.kept)) == label.is_label(listed)
  claim if line.source is :stock_list and label.is_label(listed) { line.kept == line.whole }
}
