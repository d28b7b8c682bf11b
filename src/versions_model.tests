// Compares runs of real pushes with a plain model of the rules for making versions.
import server/scenarios
import /share/samples { mailbox_of }
import ./desk { change_of, pull, push, versions }
import ./relay { cut_push }
import ./setup { with_server }

with scenarios

type Letter = u8 where 'A' <= it <= 'C'
type Letters = List<Letter> where it.size <= 4
type Trips = Int where 1 <= it <= 8

// A push's link may be cut after that many round trips.
data Attempt { file: Letters, replace: Bool, cut_after: Trips? }
type Attempts = List<Attempt> where it.size <= 5

data Modeled { letters: Text, is_whole: Bool }

fn listing_of(model: [Modeled]) -> Text {
  var text = ""
  for i, version in model {
    state = if version.is_whole { "whole" } else { "partial" }
    text.add("{i + 1} {state} {version.letters.size} {version.letters.size * 1_000}\n")
  }

  text
}

fn is_mistyped(model: [Modeled], file: Str) -> Bool {
  held = model.map(version => version.letters).join("")
  not held.is_empty() and not file.bytes.any(letter => held.has(letter))
}

// Returns the push's second line.
fn finish(edit model: List<Modeled>, file: Str) -> Text {
  if model.last() is some(newest) {
    if newest.is_whole and newest.letters == file { return "version {model.size}: unchanged" }
    if not newest.is_whole and file.starts_with(newest.letters) { _ = model.pop() }
  }

  before = model.last_where(version => version.is_whole)?.letters else ""
  gains = ["A", "B", "C"].map(letter => file.count(letter) - before.count(letter))
  (added, removed) = (gains.sum(gain => max(gain, 0)), gains.sum(gain => max(-gain, 0)))
  model.push(Modeled { letters: file, is_whole: true })
  "version {model.size}: {added} added, {removed} removed"
}

// A push that's cut off does nothing, or all, or leaves its version with the file's first messages.
fn outcomes_of_cut(model: [Modeled], file: Str) -> List<List<Modeled>> {
  var finished = copy model
  _ = finish(edit finished, file)
  var outcomes = [copy model, finished] + List<List<Modeled>>()
  if finished == model { return outcomes }
  for count in (model.get(finished.size - 1)?.letters.size else 0)..=file.size {
    partial = Modeled { letters: file[..count], is_whole: false }
    outcomes.push(finished[..finished.size - 1] + [partial])
  }

  outcomes
}

test "any run of pushes, whole or cut off, makes the versions that the rules give" (
  attempts: Attempts,
) {
  set_time_limit(120s)
  with_server(() => {
    var model = List<Modeled>()
    for attempt in attempts {
      file = attempt.file.map(letter => "{Char(letter)}").join("")
      options = if attempt.replace { "--replace" } else { "" }
      if not attempt.replace and is_mistyped(model, file) {
        expect push("ann", mailbox_of(file)).stderr.contains("--replace")
      } else if attempt.cut_after is some(last) {
        cut_push("ann", mailbox_of(file), (trips, _) => trips == last, options)
        listed = versions("ann")
        model = copy outcomes_of_cut(model, file)
            .first_where(outcome => listing_of(outcome) == listed)
          else panic("a cut push of {file} left {listed}")
      } else {
        expect change_of(push("ann", mailbox_of(file), options)) == finish(edit model, file)
      }

      expect versions("ann") == listing_of(model)
    }

    for i, version in model {
      expect pull("ann", "--version {i + 1} --partial") == mailbox_of(version.letters)
    }
  })
}
