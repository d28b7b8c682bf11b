// These tests break each rule on purpose. No request does, so nothing else would notice if one were
// weakened.

const tea = fingerprint.of("tea")
const ann = MailboxId("ann")

fn message_of(piece: Str) -> Outline {
  name = fingerprint.of(piece)
  Outline { message: name, parts: [Part { size: 3, written: name }] }
}

const second = Version { number: 2, series: 1, count: 1, size: 3, is_whole: true }

// Acme holds "tea", which is also the one message of its mailbox's second version.
fn is_allowed(make_edit: fn(edit State)) -> Bool {
  var before = State {}
  before.add_piece("acme", Piece(tea, concat(["tea"])), 1 << 20)
  before.outlines.insert(("acme", ann, 1), message_of("tea"))
  before.links.insert(("acme", ann, 1, 1), Link { outline: 1 })
  before.earlier_versions.insert(("acme", ann, 1), Version { ..second, number: 1, count: 0 })
  before.mailboxes.insert(("acme", ann), Mailbox { ..no_mailbox, newest: second })

  var after = copy before, tx = saved_state.fake_tx("", Moment.epoch())
  make_edit(edit after)
  saved_state.run_rules(before, after, edit tx)
  tx.broken_rule is none
}

test "a stored piece can't be changed or removed" {
  expect not is_allowed(state => state.contents.put(0, Content { bytes: concat(["sea"]) }))
  expect not is_allowed(state => state.contents.remove(0))
  expect not is_allowed(state => state.catalog.put(("acme", tea), Entry { place: 1, size: 3 }))
  expect not is_allowed(state => state.catalog.remove(("acme", tea)))
}

test "a confirmed message can't be changed or removed" {
  empty = Outline { message: fingerprint.of(""), parts: [] }
  expect not is_allowed(state => state.outlines.put(("acme", ann, 1), empty))
  expect not is_allowed(state => state.outlines.remove(("acme", ann, 1)))
  expect not is_allowed(state => state.links.put(("acme", ann, 1, 1), Link { outline: 2 }))
  expect not is_allowed(state => state.links.remove(("acme", ann, 1, 1)))
}

test "a whole version can't be changed or removed" {
  expect not is_allowed(state => state.earlier_versions.put(("acme", ann, 1), second))
  expect not is_allowed(state => state.earlier_versions.remove(("acme", ann, 1)))
  expect not is_allowed(state => state.mailboxes.remove(("acme", ann)))
  newest = each(
    Version { ..second, count: 2 },
    Version { ..second, is_whole: false },
    Version { ..second, number: 3 },
  )
  expect not is_allowed(state => state.mailboxes.put(("acme", ann), Mailbox {
    ..no_mailbox,
    newest,
  }))
}

test "a message can be saved only if its own company holds its pieces" {
  expect is_allowed(state => state.outlines.put(("acme", ann, 2), message_of("tea")))
  expect not is_allowed(state => state.outlines.put(("acme", ann, 2), message_of("jam")))
  expect not is_allowed(state => state.outlines.put(("rival", ann, 1), message_of("tea")))
}
