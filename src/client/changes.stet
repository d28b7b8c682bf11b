// Compares a file's messages with a version's, by their fingerprints.
import /share/fingerprint { Fingerprint }
import ./session { Version }

// A push that isn't `unchanged` sends the file's messages after the first `done` to this series.
pub type Plan = unchanged | send(series: Int, done: Size)

pub fn plan(newest: Version, stored: [Fingerprint], file: [Fingerprint]) -> Plan {
  claim (result is :unchanged) == (newest.is_whole and stored == file)

  // It skips only messages that the series has at those very places, and keeps to the series
  // whenever it can.
  claim if result is :send(series, done) {
    if stored.size <= file.size and file[..stored.size] == stored {
      series == newest.series and done == stored.size
    } else {
      series == newest.series + 1 and done == 0
    }
  }

  if file.first_items(stored.size) != stored { return :send(newest.series + 1, 0) }
  if newest.is_whole and file.size == stored.size { return :unchanged }
  :send(newest.series, stored.size)
}

pub data Difference { added: Int, removed: Int }

// Each copy of a message counts, and their order doesn't.
pub fn difference(before: [Fingerprint], after: [Fingerprint]) -> Difference {
  var gains = Map<Fingerprint, Int>()
  for name in before { gains.get_or_insert(name, 0) -= 1 }

  for name in after { gains.increment(name) }

  counts = gains.values()
  Difference { added: counts.sum(gain => max(gain, 0)), removed: counts.sum(gain => max(-gain, 0)) }
}
