// These tests change a mailbox's file while the real client is pushing it.
import file_details
import io
import sim
import system
import server/scenarios { host, wait }
import /share/samples { in_mbox, mailbox_of }
import ./desk { change_of, pull, push, run_client, versions }
import ./setup { with_server }

with scenarios

// Three messages, which have these flags.
fn flagged(flags: [Str]) -> List<u8> {
  List.filled_by(3, i => in_mbox("Subject: {i}\nX-Mozilla-Status: {flags[i]}\n\n")).join([])
}

// Overwrites the desk's file with as many bytes, and puts its time back.
fn edit_unseen(path: Path, contents: [u8]) {
  host("desk").run_function(() => {
    file = io.open_to_write(path)
    before = file_details.metadata_of(file)
    file.write_at(0, contents)
    file_details.set_times(path, before.modified, before.accessed)
  })
}

// This file operation of a push comes after it reads the first of three messages, and before the
// last.
const midway = 11

test "halfway through its reading, a push has read its first message and not its last" {
  (flags, exit_code) = each((["0001", "0000", "0000"], 1), (["0000", "0000", "0001"], 0))
  with_server(() => {
    host("desk").write_file("file", flagged(["0000", "0000", "0000"]))
    (pushed, _) = sim.pause_at_file_operation(
      midway,
      5s,
      () => run_client("push m file"),
      _ => edit_unseen("file", flagged(flags)),
    )

    expect pushed.exit_code == exit_code
  })
}

test "an edit that keeps the size and the time fails a push that's halfway through its reading" {
  with_server(() => {
    expect push("m", flagged(["0000", "0000", "0000"])).exit_code == 0
    edited = flagged(["0001", "0000", "0001"])
    (pushed, _) = sim.pause_at_file_operation(
      midway,
      5s,
      () => run_client("push m m.mbox"),
      _ => edit_unseen("m.mbox", edited),
    )

    expect pushed.exit_code == 1 and pushed.stderr.contains("the file changed")
    expect change_of(run_client("push m m.mbox")) == "version 2: 2 added, 2 removed"
    expect pull("m") == edited
  })
}

// The push has nothing to send, or a held message and a new one.
test "whenever its file is edited, a push fails or gives a state that the file had" {
  set_time_limit(120s)
  (original, edited) = (flagged(["0000", "0000", "0000"]), flagged(["0001", "0000", "0001"]))
  (stored, moment) = (each(original, flagged(["0000", "0000", "0002"])), each(1..=30))
  with_server(() => {
    expect push("m", stored).exit_code == 0
    host("desk").write_file("file", original)
    (pushed, _) = sim.pause_at_file_operation(
      moment,
      5s,
      () => run_client("push m file"),
      _ => edit_unseen("file", edited),
    )

    if pushed.exit_code == 0 {
      expect [original, edited].any(state => pull("m") == state)
    } else {
      expect pushed.stderr.contains("the file changed") and versions("m").count("whole") == 1
    }
  })
}

type Mishap = deleted | replaced | touched

test "a file that's deleted, replaced or touched once during its push gives the version that it was" {
  set_time_limit(120s)
  (mishap, moment) = (each(Mishap.all), each(2..=midway + 5))
  with_server(() => {
    desk = host("desk")
    desk.write_file("file", mailbox_of("ABC"))
    desk.write_file("other", mailbox_of("DE"))
    wait(1s)
    (pushed, happened) = sim.pause_at_file_operation(
      moment,
      5s,
      () => run_client("push m file"),
      _ => desk.run_function(() => match mishap {
        :deleted => io.remove("file")
        :replaced => io.rename("other", "file")
        :touched => {
          now = system.FileTime.of(Clock.now())
          file_details.set_times("file", now, now)
        }
      }),
    )

    expect happened is not none and change_of(pushed) == "version 1: 3 added, 0 removed"
    expect pull("m") == mailbox_of("ABC")
  })
}
