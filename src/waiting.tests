// These tests tell the real client that the server is busy, which only a push waits for.
import server/scenarios { CommandResult, host }
import /share/samples { mailbox_of }
import ./desk { change_of, pull, push, rename, versions }
import ./relay { relay }
import ./setup { with_server }

with scenarios

// Tells the client that the server is busy at each round trip that `is_busy` picks, before or after
// the server has done its requests.
fn run_while_busy(arguments: Str, is_busy: fn(Int) -> Bool) -> CommandResult {
  is_done_anyway = each(false, true)
  relayed = relay(arguments, (trips, _) => {
    if is_busy(trips) { return :turn_away(is_done_anyway) }
    :pass
  })

  relayed.ended
}

test "wherever and however often the server is busy, a push ends as it would have" {
  set_time_limit(120s)
  (letters, change) = each(("AB", "version 1: unchanged"), ("BCA", "version 2: 1 added, 0 removed"))
  (first, times) = (each(0..10), each(1, 20))
  with_server(() => {
    expect push("ann", mailbox_of("AB")).exit_code == 0
    host("desk").write_file("file", mailbox_of(letters))
    expect change_of(run_while_busy("push ann file", trip => first <= trip < first + times))
      == change
    expect pull("ann") == mailbox_of(letters)
  })
}

test "a push that waits for a busy server still stops if its mailbox is renamed" {
  set_time_limit(120s)
  (moment, is_name_reused) = (each(1..10), each(false, true))
  with_server(() => {
    expect push("bo", mailbox_of("AB")).exit_code == 0 and push("cy", []).exit_code == 0
    host("desk").write_file("file", mailbox_of("BCA"))
    ended = run_while_busy("push bo file", trip => {
      if trip != moment { return false }
      rename("bo", "bo-left")
      if is_name_reused { rename("cy", "bo") }
      true
    })

    expect ended.exit_code == 1 and ended.stderr.contains("check the name")
    expect versions("bo") == if is_name_reused { "1 whole 0 0\n" } else { "" }
  })
}

test "a push fails if the store has, and no other command waits for a busy server" {
  with_server(() => {
    expect push("ann", mailbox_of("AB")).exit_code == 0
    failed = if each(true, false) {
      scenarios.set_disk_fault(each(:full, :error))
      push("ann", mailbox_of("ABC"))
    } else {
      moment = each(0, 1)
      run_while_busy(
        each("pull ann --out out", "versions ann", "rename ann bo"),
        trip => trip == moment,
      )
    }

    expect failed.exit_code == 1 and failed.stderr.contains("try again later")
  })
}
