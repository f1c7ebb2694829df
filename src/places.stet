// Shows a place from the stock list, so that it can be read but can't control a terminal.
import ./checker
import ./stock_rules { shown_place }

// Adds all of the place, without quotes around it.
pub fn show(place: [u8], edit text: List<u8>) {
  claim text == old text + shown_place(place)

  var at: Size = 0
  while at < place.size {
    invariant at <= place.size
    invariant text + shown_place(place[at..]) == old text + shown_place(place)

    if place.decode_char(at) is some((character, size)) and not needs_escape(character) {
      text.extend(place[at..at + size])
      at += size
    } else {
      // Any other bytes of a character are invalid without it.
      checker.escape(place[at], edit text)
      at += 1
    }
  }
}

fn needs_escape(character: Char) -> Bool {
  character is '"' | '\\' or Int(character) is 0..0x20 | 0x7f..=0x9f
}
