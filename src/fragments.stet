// Gathers a line that arrives in pieces, and keeps only as much of it as matters.
import ./crs { Crs, crs_of }
import ./label
import ./rules
import ./wording

// A line's problem and its report only depend on its start: what's shown, one byte to tell that
// there's more, and one that may turn out to be the CR of a line ending.
pub const kept_size = wording.shown_size + 2

pub spec fn kept_of(line: [u8]) -> [u8] { line.first_items(kept_size) }

// The pieces of a line so far.
pub type Fragment {
  kept: List<u8> = [],
  crs: Crs = :no_bytes,
  pub readonly whole: ProofOnly<List<u8>> = proof_only([]),
}
  claim @kept == kept_of(@whole) and @crs == crs_of(@whole)

pub fn Fragment.new() -> Fragment {
  claim result.whole == []

  Fragment {}
}

pub fn Fragment.is_empty(self) -> Bool {
  claim result == (@whole.size == 0)

  @kept.is_empty()
}

pub fn Fragment.add(edit self, more: [u8]) {
  claim @whole == old @whole + more

  @kept.extend(more.first_items(kept_size - @kept.size))
  @crs = @crs.followed_by(Crs(more))
  @whole = proof_only(@whole + more)
}

pub fn Fragment.append(edit self, more: Fragment) {
  claim @whole == old @whole + more.whole

  @kept.extend(more.kept.first_items(kept_size - @kept.size))
  @crs = @crs.followed_by(more.crs)
  @whole = proof_only(@whole + more.whole)
}

pub fn Fragment.clear(edit self) {
  claim @whole == []

  @kept.clear()
  @crs = :no_bytes
  @whole = proof_only([])
}

// Returns the line, once all of it has arrived. `is_ended` says that an LF did too.
pub fn Fragment.line(self, is_ended: Bool) -> Line {
  claim result.whole == if is_ended { rules.without_cr(@whole) } else { @whole }

  Line {
    kept: if is_ended { without_cr(@kept) } else { @kept[..] },
    has_lone_cr: @crs.has_lone_cr(is_ended),
    whole: proof_only(if is_ended { rules.without_cr(@whole) } else { @whole }),
  }
}

pub fn without_cr(line: [u8]) -> [u8] {
  claim result == rules.without_cr(line)

  line.strip_suffix("\r") else line
}

// A line that has arrived, without its line ending.
pub type Line {
  pub readonly kept: [u8],         // Its start
  pub readonly has_lone_cr: Bool,  // Anywhere in it
  pub readonly whole: ProofOnly<List<u8>>,
}
  claim is_enough_of(@kept, @whole) and @has_lone_cr == rules.has_lone_cr(@whole)

// `start` has all that's shown of the line, and one byte more if there is one.
pub spec fn is_enough_of(start: [u8], line: [u8]) -> Bool {
  start.is_prefix_of(line) and start.size >= min(line.size, wording.shown_size + 1)
}

// What's kept of a line gets the same answers as all of it would.
pub proof fn start_is_enough(start: [u8], line: [u8]) {
  require is_enough_of(start, line)
  claim label.problem_of(start) == label.problem_of(line)
  claim rules.quoted(start) == rules.quoted(line)
  claim rules.outcome(start) == rules.outcome(line)
  claim rules.is_like_label(start) == rules.is_like_label(line)
  claim start == line or start.size > wording.shown_size
}
