// Makes up stocktake files, with errors planted in them.
import random { Rng }
import ./label

pub table Mistake | words: Str {
  wrong_digit     | "a wrong digit"
  swapped_digits  | "two digits swapped"
  dropped_digit   | "a digit dropped"
  doubled_digit   | "a digit doubled"
  stray_character | "a stray character"
}

// Characters that look like digits, or are near them on a keyboard.
const strays = "OolISB -.,/"

pub data Line { number: Int, label: [u8], typed: [u8], mistake: Mistake? }

// Returns the answer key's line for this one, if it has an error.
pub fn Line.key_entry(self) -> List<u8>? {
  mistake = try @mistake
  concat(["line {@number}: \"", @typed, "\" is ", @label, " with {mistake.words}\n"])
}

// Passes `count` lines to `handle`, of which exactly `errors` have a mistake. The labels only
// depend on the seed, so the same file can be made with and without its errors.
pub fn each_line<E>(count: Size, errors: Size, seed: Int, handle: fn(Line) fails E) {
  require errors <= count

  var shelves = random.stream(seed, 0), clerk = random.stream(seed, 1), errors_left: Int = errors
  for done in 0..count {
    digits = any_label(edit shelves)
    number = done + 1

    // This gives every line the same chance, and is certain once each line that's left is needed.
    if clerk.below(count - done) < errors_left {
      errors_left -= 1
      (typed, mistake) = mistype(digits, edit clerk)
      handle(Line { number, label: digits, typed, mistake })
    } else {
      handle(Line { number, label: digits, typed: digits, mistake: none })
    }
  }
}

fn any_digit(edit rng: Rng) -> u8 { u8('0' + rng.below(10)) }

fn any_label(edit rng: Rng) -> [u8; label.size] {
  var digits = [u8('0'); label.size]
  loop {
    for at in 0..label.serial_size { digits[at] = any_digit(edit rng) }
    if label.set_check_digits(edit digits) { return digits }
  }
}

// Tries again if a mistake changes nothing, as when it swaps two digits that are the same.
fn mistype(digits: [u8; label.size], edit rng: Rng) -> (List<u8>, Mistake) {
  loop {
    mistake = Mistake.all[rng.below(Mistake.all.size)]
    at = rng.below(label.size)
    var typed = copy digits[..]
    match mistake {
      :wrong_digit => typed[at] = any_digit(edit rng)
      :swapped_digits => if at > 0 { typed.swap(at - 1, at) }
      :dropped_digit => _ = typed.remove(at)
      :doubled_digit => typed.insert(at, digits[at])
      :stray_character => typed[at] = strays[rng.below(strays.size)]
    }

    if typed != digits { return (typed, mistake) }
  }
}
