// These tests push and rename mailboxes with the real client, and pull their versions back.
import file_details
import io
import sim
import tasks
import server/scenarios {
  CommandResult, close, host, kill, listen_at, power_loss, start, wait, write_bytes,
}
import /share/fingerprint
import /share/samples { base64_lines, in_mbox, mail_with, noise }
import ./desk { bytes_sent, pull, push, run_client }
import ./relay { cut_push, relay, watch }
import ./setup { rival_token, server_arguments, token, with_server }

with scenarios

// A message of 1,000 bytes for each letter.
fn mailbox_of(letters: Str) -> List<u8> {
  bodies = letters.char_list().map(letter => "{letter}".repeat(940))
  bodies.map(body => in_mbox("Subject: x\n\n{body}\n")).join([])
}

// Returns the line that says what changed.
fn change_of(pushed: CommandResult) -> Text {
  expect pushed.exit_code == 0
  [_, line] = pushed.stdout.lines() else panic("a push prints two lines")
  line
}

fn versions(mailbox: Str) -> Text { run_client("versions {mailbox}").stdout }

test "each change makes a version, and they all outlast a crash" {
  with_server(() => {
    expect change_of(push("ann", mailbox_of("ABC"))) == "version 1: 3 added, 0 removed"
    expect change_of(push("ann", mailbox_of("ABC"))) == "version 1: unchanged"
    expect change_of(push("ann", mailbox_of("ACD"))) == "version 2: 1 added, 1 removed"
    returned = push("ann", mailbox_of("ACDB"))
    expect change_of(returned) == "version 3: 1 added, 0 removed" and bytes_sent(returned) <= 2_400
    expect change_of(push("ann", mailbox_of("BDCAA"))) == "version 4: 1 added, 0 removed"
    expect change_of(push("ann", mailbox_of("ABC"))) == "version 5: 0 added, 2 removed"

    kill()
    start([])
    expect versions("ann")
      == "1 whole 3 3000\n2 whole 3 3000\n3 whole 4 4000\n4 whole 5 5000\n5 whole 3 3000\n"
    for i, letters in ["ABC", "ACD", "ACDB", "BDCAA", "ABC"] {
      expect pull("ann", "--version {i + 1}") == mailbox_of(letters)
    }

    expect pull("ann") == mailbox_of("ABC")
      and pull("ann", "--version 2 --message 2") == mailbox_of("C")
    expect pull("ann", "--version 6") is none
  })
}

test "a file with none of the mailbox's messages needs --replace, and stores nothing without it" {
  with_server(() => {
    expect push("ann", mailbox_of("ABC")).exit_code == 0
    for file in [mailbox_of("E"), mailbox_of("")] {
      refused = push("ann", file)
      expect refused.exit_code == 1 and refused.stderr.contains("--replace")
    }

    expect versions("ann") == "1 whole 3 3000\n"
    expect bytes_sent(push("bo", mailbox_of("E"))) > 1_000

    expect change_of(push("ann", [], "--replace")) == "version 2: 0 added, 3 removed"
    expect versions("ann") == "1 whole 3 3000\n2 whole 0 0\n" and pull("ann") == mailbox_of("")
    expect change_of(push("ann", mailbox_of("EB"))) == "version 3: 2 added, 0 removed"
  })
}

test "each version is listed, and can be pulled by its number" {
  with_server(() => {
    (one, two) = (in_mbox("Subject: 1\n"), in_mbox("Subject: 2\n"))
    for file in [one, one + two] { expect push("ann", file).exit_code == 0 }

    expect run_client("versions ann").stdout == "1 whole 1 58\n2 whole 2 116\n"
    expect pull("ann", "--version 1") == one and pull("ann", "--version 2") == one + two
    expect pull("ann", "--message 2") == two and pull("ann", "--version 1 --message 2") is none
    expect run_client(each("versions bo", "pull ann --out out --version 3")).exit_code == 1
    expect run_client("pull ann --out out --version {each("0", "x")}").exit_code == 2
  })
}

test "a push that was cut off is carried on, or else overtaken" {
  with_server(() => {
    expect push("bo", mailbox_of("AB")).exit_code == 0
    last = fingerprint.to_hex(fingerprint.of(mailbox_of("D")))
    cut_push("bo", mailbox_of("ACD"), (_, request) => request.contains(last))
    expect versions("bo") == "1 whole 2 2000\n2 partial 2 2000\n"
    refused = run_client("pull bo --out out")
    expect refused.exit_code == 1 and refused.stderr.contains("version 1")
    expect pull("bo", "--partial") == mailbox_of("AC")

    if each(true, false) {
      expect change_of(push("bo", mailbox_of("ACD"))) == "version 2: 2 added, 1 removed"
    } else {
      expect change_of(push("bo", mailbox_of("AD"))) == "version 3: 1 added, 1 removed"
      expect pull("bo", "--version 2 --partial") == mailbox_of("AC")
      expect pull("bo", "--version 2 --message 2") == mailbox_of("C")
      expect run_client("pull bo --out out --version 2").stderr.contains("version 3")
    }
  })
}

test "a message that's marked as read doesn't send its attachment again" {
  set_time_limit(120s)
  with_server(() => {
    slides = mail_with(base64_lines(noise(3_000_000)))
    unread = mailbox_of("A") + in_mbox(slides)
    seen = mailbox_of("A") + in_mbox(concat(["Status: RO\r\n", slides]))
    expect push("cy", unread).exit_code == 0
    pushed = push("cy", seen)
    expect change_of(pushed) == "version 2: 1 added, 1 removed" and bytes_sent(pushed) < 20_000
    expect pull("cy", "--version 1") == unread and pull("cy") == seen
  })
}

test "held messages among new ones cost no round trip and few bytes, even with the longest name" {
  with_server(() => {
    (sparse, mixed) = ("s".repeat(255), "m".repeat(255))
    host("desk").write_file("old", mailbox_of("ABCDEFGHIJ"))
    for name in [sparse, mixed] { expect run_client("push {name} old").exit_code == 0 }

    host("desk").write_file("sparse", mailbox_of("Bklmnopqr"))
    host("desk").write_file("mixed", mailbox_of("BsCtDuEvFwGxHyIz"))
    (few, many) = (watch("push {sparse} sparse"), watch("push {mixed} mixed"))
    expect many.trips == few.trips and many.sent.size <= few.sent.size + 7 * 100
    expect pull(mixed) == mailbox_of("BsCtDuEvFwGxHyIz")
  })
}

// This makes the most requests, since it lists both the partial version and the last whole one.
test "a push with the longest name costs at most 2,000 bytes besides its held messages" {
  with_server(() => {
    name = "n".repeat(255)
    host("desk").write_file("old", mailbox_of("AB"))
    expect run_client("push {name} old").exit_code == 0
    cut_push(name, mailbox_of("BA"), (_, request) => request.starts_with("END"))

    host("desk").write_file("new", mailbox_of("A"))
    pushed = run_client("push {name} new")
    expect change_of(pushed) == "version 3: 0 added, 1 removed" and bytes_sent(pushed) <= 2_100
  })
}

test "no command takes a round trip for each message that the mailbox holds" {
  set_time_limit(120s)
  (name, count) = (each("ann", "n".repeat(255)), each(20, 600))
  with_server(() => {
    for (path, letters) in [("seed", "AB"), ("first", "AB".repeat(count / 2))] {
      host("desk").write_file(path, mailbox_of(letters))
      expect run_client("push {name} {path}").exit_code == 0
    }

    host("desk").write_file("next", mailbox_of("BA".repeat(count / 2)))
    commands = [
      "push {name} first",
      "push {name} next",
      "versions {name}",
      "pull {name} --out newest",
      "pull {name} --out earlier --version 2",
      "rename {name} bo",
    ]
    for command in commands {
      watched = watch(command)
      expect watched.ended.exit_code == 0 and watched.trips <= 10 + count / 100
    }

    for (pulled, pushed) in [("newest", "next"), ("earlier", "first")] {
      expect host("desk").read_file(pulled) == host("desk").read_file(pushed)
    }
  })
}

test "a pull over a link asks for just the messages that were wanted" {
  with_server(() => {
    for letters in ["AB", "ABCD"] { expect push("ed", mailbox_of(letters)).exit_code == 0 }

    for (options, letters) in [
      ("--version 1", "AB"),
      ("--message 3", "C"),
      ("--version 1 --message 3", ""),
    ] {
      pulled = watch("pull ed --out out {options}")
      expect pulled.sent.utf8_lossy().count("GET") == letters.size
      expect pulled.ended.exit_code == if letters == "" { 1 } else { 0 }
      expect host("desk").read_file_bytes("out")
        == mailbox_of(if letters == "" { "C" } else { letters })
    }
  })
}

test "at the quota, an unchanged file still succeeds, and a changed one leaves the last version" {
  with_server(() => {
    expect push("ann", mailbox_of("AB")).exit_code == 0
    kill()
    start(server_arguments(quota: 1))
    expect change_of(push("ann", mailbox_of("AB"))) == "version 1: unchanged"
    expect push("ann", mailbox_of(each("A", "BA", "ABC"))).stderr.contains("quota")
    expect pull("ann") == mailbox_of("AB")
  })
}

test "pushes that overlap each make their own file's version or fail, and no pull is a mix" {
  set_time_limit(120s)
  with_server(() => {
    expect push("ed", mailbox_of("A")).exit_code == 0
    files: [Str] = ["ABC", each("ADE", "AB", "CBA")]
    for letters in files { host("desk").write_file(letters, mailbox_of(letters)) }

    (pushes, pulls) = simulate(
      only: [],
      () => tasks.all(
        () => tasks.map(files, letters => List.filled_by(2, _ => run_client("push ed {letters}"))),
        () => List.filled_by(3, _ => pull("ed")),
      ),
    )

    for i, letters in files {
      for pushed in pushes[i] {
        if pushed.exit_code != 0 {
          expect pushed.exit_code == 1 and pushed.stderr.contains("run this again")
          continue
        }

        number = change_of(pushed).cut(':').0.trim_prefix("version ")
        expect pull("ed", "--version {number}") == mailbox_of(letters)
      }
    }

    for pulled in pulls {
      if pulled is some(file) {
        expect ["A", files[0], files[1]].any(letters => file == mailbox_of(letters))
      }
    }
  })
}

test "whatever fails during a catch-up, the old version stays, and the new one can be finished" {
  set_time_limit(120s)
  with_server(() => {
    expect push("ann", mailbox_of("AB")).exit_code == 0
    file = mailbox_of("BCA")
    host("desk").write_file("ann.mbox", file)
    pushed = simulate(() => run_client("push ann ann.mbox"))
    power_loss()
    start([])
    if pushed.exit_code != 0 { expect push("ann", file).exit_code == 0 }
    expect versions("ann") == "1 whole 2 2000\n2 whole 3 3000\n"
    expect pull("ann", "--version 1") == mailbox_of("AB") and pull("ann") == file
  })
}

// ## Edits during a push

// Three messages, which have these flags.
fn flagged(flags: [Str]) -> List<u8> {
  List.filled_by(3, i => in_mbox("Subject: {i}\nX-Mozilla-Status: {flags[i]}\n\n")).join([])
}

// Overwrites the desk's file with as many bytes, and puts its time back.
fn edit_unseen(path: Path, contents: [u8]) {
  host("desk").run_function(() => {
    file = io.open_to_write(path)
    before = file_details.metadata_of(file)
    file.write_at(0, contents)
    file_details.set_times(path, before.modified, before.accessed)
  })
}

test "an edit that keeps the size and the time fails a push that's halfway through its reading" {
  with_server(() => {
    expect push("m", flagged(["0000", "0000", "0000"])).exit_code == 0
    edited = flagged(["0001", "0000", "0001"])
    midway = 11  // This file operation comes after the first message is read, and before the last.
    (pushed, _) = sim.pause_at_file_operation(
      midway,
      5s,
      () => run_client("push m m.mbox"),
      _ => edit_unseen("m.mbox", edited),
    )

    expect pushed.exit_code == 1 and pushed.stderr.contains("the file changed")
    expect change_of(run_client("push m m.mbox")) == "version 2: 2 added, 2 removed"
    expect pull("m") == edited
  })
}

// The push has nothing to send, or a held message and a new one.
test "whenever its file is edited, a push fails or gives a state that the file had" {
  set_time_limit(120s)
  (original, edited) = (flagged(["0000", "0000", "0000"]), flagged(["0001", "0000", "0001"]))
  (stored, moment) = (each(original, flagged(["0000", "0000", "0002"])), each(1..=30))
  with_server(() => {
    expect push("m", stored).exit_code == 0
    host("desk").write_file("file", original)
    (pushed, _) = sim.pause_at_file_operation(
      moment,
      5s,
      () => run_client("push m file"),
      _ => edit_unseen("file", edited),
    )

    if pushed.exit_code == 0 {
      expect [original, edited].any(state => pull("m") == state)
    } else {
      expect pushed.stderr.contains("the file changed") and versions("m").count("whole") == 1
    }
  })
}

// ## Renaming

fn rename(from: Str, to: Str) {
  renamed = run_client("rename {from} {to}")
  expect renamed.exit_code == 0 and renamed.stdout == "renamed {from} to {to}\n"
}

fn error_of(arguments: Str, as_token: Str = token) -> Text {
  failed = run_client(arguments, as_token)
  expect failed.exit_code == 1 and failed.stdout == ""
  failed.stderr
}

test "a renamed mailbox keeps its versions through a crash, and pushes go on from them" {
  with_server(() => {
    for letters in ["ABC", "ACD"] { expect push("anne", mailbox_of(letters)).exit_code == 0 }

    rename("anne", "ann")
    kill()
    start([])
    expect versions("ann") == "1 whole 3 3000\n2 whole 3 3000\n"
    expect pull("ann", "--version 1") == mailbox_of("ABC") and pull("ann") == mailbox_of("ACD")
    expect error_of("versions anne") == error_of("versions nobody")
    expect error_of("pull anne --out out") == error_of("pull nobody --out out")

    expect change_of(push("ann", mailbox_of("ACD"))) == "version 2: unchanged"
    returned = push("ann", mailbox_of("ACDB"))
    expect change_of(returned) == "version 3: 1 added, 0 removed" and bytes_sent(returned) <= 2_400
    expect change_of(push("anne", mailbox_of("E"))) == "version 1: 1 added, 0 removed"
    expect pull("ann") == mailbox_of("ACDB")
  })
}

test "a rename from a missing name, to a taken one or with a bad one changes nothing" {
  with_server(() => {
    expect push("ann", mailbox_of("AB")).exit_code == 0 and push("anne", []).exit_code == 0
    for name in ["anne", "ann"] { expect error_of("rename ann {name}").contains("taken") }

    expect error_of("rename nobody ann") == error_of("versions nobody")
    for bad in ["\"a b\"", "\"\"", "x".repeat(256)] {
      expect run_client("rename ann {bad}").exit_code == 2
      expect run_client("rename {bad} bo").exit_code == 2
    }

    expect versions("ann") == "1 whole 2 2000\n" and versions("anne") == "1 whole 0 0\n"
  })
}

test "a push that was cut off is carried on under the new name, and the old one can be given away" {
  with_server(() => {
    expect push("bo", mailbox_of("AB")).exit_code == 0
      and push("anne", mailbox_of("E")).exit_code == 0
    last = fingerprint.to_hex(fingerprint.of(mailbox_of("D")))
    cut_push("bo", mailbox_of("ACD"), (_, request) => request.contains(last))
    rename("bo", "bo-left")
    expect versions("bo-left") == "1 whole 2 2000\n2 partial 2 2000\n"
    expect change_of(push("bo-left", mailbox_of("ACD"))) == "version 2: 2 added, 1 removed"

    rename("anne", "bo")
    expect versions("bo") == "1 whole 1 1000\n" and pull("bo") == mailbox_of("E")
  })
}

// Runs a command on `bo`, which is A B and is renamed after this many round trips. The first two
// log in and look at it. Its name may then go to a mailbox whose messages are numbered alike.
fn interrupt_with_rename(arguments: Str, trip: Int) {
  expect push("bo", mailbox_of("AB")).exit_code == 0
  expect push("cy", mailbox_of("CD")).exit_code == 0
  is_name_reused = each(true, false)
  relayed = relay(arguments, gets_per_trip: 1, choose: (trips, _) => {
    if trips == trip {
      rename("bo", "bo-left")
      if is_name_reused { rename("cy", "bo") }
    }

    :pass
  })

  expect relayed.trips > trip and relayed.ended.exit_code == 1
  expect versions("bo") == if is_name_reused { "1 whole 2 2000\n" } else { "" }
  expect pull(if is_name_reused { "bo" } else { "cy" }) == mailbox_of("CD")
}

test "a pull whose mailbox is renamed fails, and never gives a mix of two" {
  with_server(() => {
    interrupt_with_rename("pull bo --out out", each(2, 3))
    expect host("desk").read_file_bytes("out") is none and pull("bo-left") == mailbox_of("AB")
  })
}

test "a pull that meets a rename or a crash halfway leaves an existing file as it was" {
  with_server(() => {
    for letters in ["AB", "AB".repeat(300)] {
      expect push("di", mailbox_of(letters)).exit_code == 0
    }

    host("desk").write_file("out", "old")
    relayed = relay("pull di --out out", gets_per_trip: 300, choose: (trips, _) => {
      if trips != 3 { return :pass }
      if each(true, false) {
        rename("di", "diana")
        return :pass
      }

      kill()
      :cut
    })

    expect relayed.ended.exit_code == 1 and host("desk").read_file("out") == "old"
  })
}

test "a push whose mailbox is renamed fails, adds to no other, and is finished under the new name" {
  set_time_limit(120s)
  with_server(() => {
    (letters, last_trip) = each(("ABE", 8), ("BEA", 9))
    file = mailbox_of(letters)
    host("desk").write_file("file", file)

    interrupt_with_rename("push bo file", each(2..=last_trip))
    expect push("bo-left", file).exit_code == 0
    expect versions("bo-left") == "1 whole 2 2000\n2 whole 3 3000\n" and pull("bo-left") == file
  })
}

// Holds the push at its file, which is called "file", while another machine renames mailboxes.
fn push_across_renames(arguments: Str, renames: [Str]) {
  host("desk").set_disk_fault(:stalled("file"))
  command = "TOKEN={token} --server server:8090"
  running = host("desk").start_command("{command} push {arguments}", program: "client")
  wait(1s)
  for names in renames {
    expect host("office").run_command("{command} rename {names}", program: "client").exit_code == 0
  }

  host("desk").set_disk_fault(:ok)
  expect running.wait_for_exit(10s) == 1 and running.stderr().contains("check the name")
}

test "a push that's reading its file doesn't go on with the mailbox that takes its name" {
  with_server(() => {
    (theirs, options) = each(("E", "--replace"), ("", ""))
    expect push("bo", mailbox_of("BCD")).exit_code == 0
    expect push("new-bo", mailbox_of(theirs)).exit_code == 0
    host("desk").write_file("file", mailbox_of("BCDA"))

    push_across_renames("bo file {options}", ["bo bo-left", "new-bo bo"])
    expect versions("bo") == "1 whole {theirs.size} {theirs.size * 1_000}\n"
    expect versions("bo-left") == "1 whole 3 3000\n"
    expect change_of(push("bo-left", mailbox_of("BCDA"))) == "version 2: 1 added, 0 removed"
  })
}

test "a push that's reading its file doesn't make a second mailbox, or join one at a free name" {
  with_server(() => {
    expect push("bo", mailbox_of("BCD")).exit_code == 0
    host("desk").write_file("file", mailbox_of("BCDA"))
    push_across_renames("bo file", ["bo bo-left"])
    expect error_of("versions bo") == error_of("versions nobody")
    expect change_of(push("bo", mailbox_of("E"))) == "version 1: 1 added, 0 removed"

    expect push("new-cy", mailbox_of("E")).exit_code == 0
    push_across_renames("cy file --replace", ["new-cy cy"])
    expect versions("cy") == "1 whole 1 1000\n"
  })
}

table Mail | letters: Str {
  empty    | ""
  kept     | "AB"
  grown    | "ABE"
  other    | "CD"
}

// The server only knows a push by its requests, so a rename before each of them stands for one at
// any moment after the first reply. `mine` leaves the name `bo`, and `theirs` takes it.
test "once a push has connected, any rename from or to its name stops it" {
  set_time_limit(120s)
  (mine, theirs): (Mail?, Mail?) = each(
    (:kept, none),
    (:kept, each(Mail.empty, Mail.kept, Mail.other)),
    (none, each(Mail.empty, Mail.kept)),
  )
  (file, trip) = (each(Mail.empty, Mail.kept, Mail.grown), each(1..=8))
  with_server(() => {
    for (name, mail) in [("bo", mine), ("cy", theirs)] {
      if mail is some(held) { expect push(name, mailbox_of(held.letters)).exit_code == 0 }
    }

    expected = versions("cy")
    host("desk").write_file("file", mailbox_of(file.letters))
    relayed = relay("push bo file --replace", (trips, _) => {
      if trips == trip {
        if versions("bo") != "" { rename("bo", "bo-left") }
        if theirs is not none { rename("cy", "bo") }
      }

      :pass
    })

    if relayed.trips <= trip { return }  // It was over by then.
    expect relayed.ended.exit_code == 1 and relayed.ended.stderr.contains("check the name")
    expect versions("bo") == expected
  })
}

test "another company can't rename my mailbox, and can use its name" {
  with_server(() => {
    expect push("ann", mailbox_of("ACDB")).exit_code == 0
    expect error_of("rename ann x", rival_token) == error_of("rename nobody x", rival_token)

    host("desk").write_file("mine", mailbox_of("B"))
    for command in ["push mine mine", "rename mine ann", "pull ann --out theirs"] {
      expect run_client(command, rival_token).exit_code == 0
    }

    expect host("desk").read_file_bytes("theirs") == mailbox_of("B")
    expect pull("ann") == mailbox_of("ACDB")
  })
}

// ## A busy server

// Tells the client that the server is busy at each round trip that `is_busy` picks, before or after
// the server has done its requests.
fn run_while_busy(arguments: Str, is_busy: fn(Int) -> Bool) -> CommandResult {
  is_done_anyway = each(false, true)
  relayed = relay(arguments, (trips, _) => {
    if is_busy(trips) { return :turn_away(is_done_anyway) }
    :pass
  })

  relayed.ended
}

test "wherever and however often the server is busy, a push ends as it would have" {
  set_time_limit(120s)
  (letters, change) = each(("AB", "version 1: unchanged"), ("BCA", "version 2: 1 added, 0 removed"))
  (first, times) = (each(0..10), each(1, 20))
  with_server(() => {
    expect push("ann", mailbox_of("AB")).exit_code == 0
    host("desk").write_file("file", mailbox_of(letters))
    expect change_of(run_while_busy("push ann file", trip => first <= trip < first + times))
      == change
    expect pull("ann") == mailbox_of(letters)
  })
}

test "a push that waits for a busy server still stops if its mailbox is renamed" {
  set_time_limit(120s)
  (moment, is_name_reused) = (each(1..10), each(false, true))
  with_server(() => {
    expect push("bo", mailbox_of("AB")).exit_code == 0 and push("cy", []).exit_code == 0
    host("desk").write_file("file", mailbox_of("BCA"))
    ended = run_while_busy("push bo file", trip => {
      if trip != moment { return false }
      rename("bo", "bo-left")
      if is_name_reused { rename("cy", "bo") }
      true
    })

    expect ended.exit_code == 1 and ended.stderr.contains("check the name")
    expect versions("bo") == if is_name_reused { "1 whole 0 0\n" } else { "" }
  })
}

test "a push fails if the store has, and no other command waits for a busy server" {
  with_server(() => {
    expect push("ann", mailbox_of("AB")).exit_code == 0
    failed = if each(true, false) {
      scenarios.set_disk_fault(each(:full, :error))
      push("ann", mailbox_of("ABC"))
    } else {
      moment = each(0, 1)
      run_while_busy(
        each("pull ann --out out", "versions ann", "rename ann bo"),
        trip => trip == moment,
      )
    }

    expect failed.exit_code == 1 and failed.stderr.contains("try again later")
  })
}

// ## A plain model of the rules for pushing

type Letter = u8 where 'A' <= it <= 'C'
type Letters = List<Letter> where it.size <= 4
type Trips = Int where 1 <= it <= 8

// A push's link may be cut after that many round trips.
data Attempt { file: Letters, replace: Bool, cut_after: Trips? }
type Attempts = List<Attempt> where it.size <= 5

data Modeled { letters: Text, is_whole: Bool }

fn listing_of(model: [Modeled]) -> Text {
  var text = ""
  for i, version in model {
    state = if version.is_whole { "whole" } else { "partial" }
    text.add("{i + 1} {state} {version.letters.size} {version.letters.size * 1_000}\n")
  }

  text
}

fn is_mistyped(model: [Modeled], file: Str) -> Bool {
  held = model.map(version => version.letters).join("")
  not held.is_empty() and not file.bytes.any(letter => held.has(letter))
}

// Returns the push's second line.
fn finish(edit model: List<Modeled>, file: Str) -> Text {
  if model.last() is some(newest) {
    if newest.is_whole and newest.letters == file { return "version {model.size}: unchanged" }
    if not newest.is_whole and file.starts_with(newest.letters) { _ = model.pop() }
  }

  before = model.last_where(version => version.is_whole)?.letters else ""
  gains = ["A", "B", "C"].map(letter => file.count(letter) - before.count(letter))
  (added, removed) = (gains.sum(gain => max(gain, 0)), gains.sum(gain => max(-gain, 0)))
  model.push(Modeled { letters: file, is_whole: true })
  "version {model.size}: {added} added, {removed} removed"
}

// A push that's cut off does nothing, or all, or leaves its version with the file's first messages.
fn outcomes_of_cut(model: [Modeled], file: Str) -> List<List<Modeled>> {
  var finished = copy model
  _ = finish(edit finished, file)
  var outcomes = [copy model, finished] + List<List<Modeled>>()
  if finished == model { return outcomes }
  for count in (model.get(finished.size - 1)?.letters.size else 0)..=file.size {
    partial = Modeled { letters: file[..count], is_whole: false }
    outcomes.push(finished[..finished.size - 1] + [partial])
  }

  outcomes
}

test "any run of pushes, whole or cut off, makes the versions that the rules give" (
  attempts: Attempts,
) {
  set_time_limit(120s)
  with_server(() => {
    var model = List<Modeled>()
    for attempt in attempts {
      file = attempt.file.map(letter => "{Char(letter)}").join("")
      options = if attempt.replace { "--replace" } else { "" }
      if not attempt.replace and is_mistyped(model, file) {
        expect push("ann", mailbox_of(file)).stderr.contains("--replace")
      } else if attempt.cut_after is some(last) {
        cut_push("ann", mailbox_of(file), (trips, _) => trips == last, options)
        listed = versions("ann")
        model = copy outcomes_of_cut(model, file)
            .first_where(outcome => listing_of(outcome) == listed)
          else panic("a cut push of {file} left {listed}")
      } else {
        expect change_of(push("ann", mailbox_of(file), options)) == finish(edit model, file)
      }

      expect versions("ann") == listing_of(model)
    }

    for i, version in model {
      expect pull("ann", "--version {i + 1} --partial") == mailbox_of(version.letters)
    }
  })
}
