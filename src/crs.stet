// Notices a lone CR, which is one with no LF straight after it, in a line that arrives in pieces
// and isn't kept whole.
import ./rules

// What some bytes of a line hold. A CR at their end may yet be part of the line's ending.
pub type Crs = no_bytes | no_cr | cr_at_end | lone_cr

pub spec fn crs_of(bytes: [u8]) -> Crs {
  opaque

  if bytes.size == 0 { return :no_bytes }
  if rules.without_cr(bytes).has('\r') { return :lone_cr }
  if bytes.has('\r') { :cr_at_end } else { :no_cr }
}

pub fn Crs.new(bytes: [u8]) -> Crs {
  claim result == crs_of(bytes)

  if bytes.is_empty() { return :no_bytes }

  first = bytes.find('\r') else return :no_cr
  if first == bytes.size - 1 { :cr_at_end } else { :lone_cr }
}

pub fn Crs.followed_by(self, next: Crs) -> Crs {
  if next is :no_bytes { return self }
  if self is :cr_at_end | :lone_cr { :lone_cr } else { next }
}

// For all of a line, up to its LF if it's ended by one.
pub fn Crs.has_lone_cr(self, is_ended: Bool) -> Bool {
  self is :lone_cr or (self is :cr_at_end and not is_ended)
}

pub proof fn pieces_join(first: [u8], second: [u8]) {
  claim crs_of(first + second) == crs_of(first).followed_by(crs_of(second))
}
