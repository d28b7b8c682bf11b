// With so few kinds of message, most lists have repeats.
type Letter = u8 where 'a' <= it <= 'd'

fn names_of(letters: [Letter]) -> List<Fingerprint> {
  letters.map(letter => fingerprint.of([letter]))
}

test "what's added and removed is what's left once equal messages are paired off" (
  before: List<Letter>,
  after: List<Letter>,
) {
  var unpaired = copy before, added = 0
  for letter in after {
    if unpaired.find(letter) is some(at) { _ = unpaired.remove(at) } else { added += 1 }
  }

  expect difference(names_of(before), names_of(after))
    == Difference { added, removed: unpaired.size }
}
