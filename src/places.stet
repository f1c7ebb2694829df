// Shows a place from the stock list, so that it can be read but can't control a terminal.
import ./stock_rules { shown_place }
import ./wording

const last_control = 0x9f  // Every character above this is shown as it is.

// Adds all of the place, without quotes around it.
pub fn show(place: [u8], edit text: List<u8>) {
  claim text == old text + shown_place(place)

  var at: Size = 0
  while at < place.size {
    invariant at <= place.size
    invariant text + shown_place(place[at..]) == old text + shown_place(place)

    if not wording.needs_escape(place[at]) {
      text.push(place[at])  // Most places are plain ASCII, which needs no decoding.
      at += 1
    } else if place.decode_char(at) is some((character, size)) and Int(character) > last_control {
      text.extend(place[at..at + size])
      at += size
    } else {
      // Any other bytes of a character are invalid without this one, so they're escaped in turn.
      wording.escape(place[at], edit text)
      at += 1
    }
  }
}
