import ./plain

test "exactly the planted lines fail the plain check, each in the way that its mistake should" (
  good: u8,
  errors: u8,
  seed: Int,
) {
  count = Int(good) + Int(errors)
  var seen = 0, planted = 0
  each_line(count, errors, seed, line => {
    seen += 1
    expect line.number == seen
    expect plain.check(line.label).good == 1

    report = plain.check(line.typed).report
    if line.mistake is some(mistake) {
      planted += 1
      expect report.contains(match mistake {
        :wrong_digit | :swapped_digits => "mistyped"
        :dropped_digit => "too short"
        :doubled_digit => "too long"
        :stray_character => "stray character"
      })
    } else {
      expect line.typed == line.label
    }
  })

  expect (seen, planted) == (count, Int(errors))
}

fn labels_of(errors: Size, seed: Int) -> List<u8> {
  var labels = List<u8>()
  each_line(20, errors, seed, line => labels.extend(line.label))
  labels
}

expect labels_of(0, 7) == labels_of(15, 7)
expect labels_of(0, 7) != labels_of(0, 8)

test "a sample has every kind of mistake" {
  var kinds = Set<Mistake>()
  each_line(100, 100, 1, line => if line.mistake is some(mistake) { _ = kinds.add(mistake) })
  expect kinds.size == Mistake.all.size
}

test "a label whose digits are all the same can still be mistyped" (seed: Int) {
  var rng = random.new(seed)
  (typed, _) = mistype([u8('0'); label.size], edit rng)
  expect plain.check(typed).good == 0
}
