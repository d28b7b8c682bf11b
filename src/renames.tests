// These tests rename mailboxes, first at the protocol and then with the real client.
import tasks
import server/scenarios { host, kill, power_loss, start, wait }
import /share/fingerprint
import /share/samples { mailbox_of }
import ./desk { bytes_sent, change_of, error_of, pull, push, rename, run_client, versions }
import ./relay { cut_push, relay }
import ./setup { rival_token, token, with_server }
import ./wire {
  download_of, fill, keep, list_of, log_in, need, offer, offer_to, outline_of, send, store_pieces,
}

with scenarios

// ## At the protocol

test "every request finds a renamed mailbox under its new name, and the old name is free" {
  with_server(() => {
    log_in("a")
    fill("a", "anne", ["tea", "jam"])
    expect send("a", "RENAME anne ann\n") == "OK\n"
    expect send("a", "STATUS anne\nVERSIONS anne\nLIST anne 1\nHELD anne\nGET anne 1\n")
      == "ERR missing\n".repeat(5)
    expect send("a", "STATUS ann\nLIST ann 1\nHELD ann\nGET ann 2\n")
      == "WHOLE 2\n" + list_of(["tea", "jam"]).repeat(2) + download_of("jam")
    expect keep("a", 2, 1, [2]) == "OK\n" and keep("a", 1, 1, [1], "anne") == "ERR missing\n"

    fill("a", "anne", ["toast"])
    expect send("a", "VERSIONS anne\n") == "VERSIONS 1\n1 WHOLE 1 5 1\n"
    expect send("a", "VERSIONS ann\n") == "VERSIONS 2\n1 WHOLE 2 6 1\n2 PARTIAL 1 3 2\n"
  })
}

test "a rename is refused as missing, then as taken, and then if 1,000 bytes don't fit" {
  room = each(999, 1_000)
  with_server(quota: 2 * 512 + room, () => {
    log_in("a")
    for name in ["ann", "bo"] { fill("a", name, []) }

    expect send("a", "RENAME cy ann\nRENAME cy cy\nRENAME cy di\n") == "ERR missing\n".repeat(3)
    expect send("a", "RENAME ann bo\nRENAME ann ann\n") == "ERR taken\n".repeat(2)
    expect send("a", "RENAME ann cy\nSTATUS ann\nSTATUS cy\n")
      == if room == 1_000 {
        "OK\nERR missing\nWHOLE 0\n"
      } else {
        "ERR quota\nWHOLE 0\nERR missing\n"
      }

    expect send("a", "RENAME bo bo\nRENAME bo di\n") == "ERR taken\nERR quota\n"
  })
}

test "a connection that has used a name never reaches another mailbox by it" {
  with_server(() => {
    for name in ["owner", "user"] { log_in(name) }

    fill("owner", "ann", ["tea", "jam"])
    fill("owner", "bo", ["oats", "milk"])
    if each(true, false) {
      expect send("user", "GET ann 1\n") == download_of("tea")
    } else {
      expect offer("user", 1, outline_of(["tea"])) == "CONFIRMED\n"
    }

    reads = "STATUS ann\nVERSIONS ann\nLIST ann 1\nHELD ann\nGET ann 2\n"
    expect send("owner", "RENAME ann cy\n") == "OK\n"
    expect send("user", reads) == "ERR missing\n".repeat(5)
    expect send("user", "END ann 0\n") == "ERR renamed\n"

    if each(true, false) {
      expect send("owner", "RENAME bo ann\n") == "OK\n"
    } else {
      fill("owner", "ann", ["oats", "milk"])
    }

    expect send("user", reads + "END ann 0 2\n") == "ERR renamed\n".repeat(6)
    expect keep("user", 1, 3, [1]) == "ERR renamed\n"
    for number in 1..=3 { expect offer_to("user", 1, number, "tea") == "ERR renamed\n" }

    expect send("user", "VERSIONS cy\n") == "VERSIONS 1\n1 WHOLE 2 6 1\n"
    expect send("owner", "VERSIONS ann\n") == "VERSIONS 1\n1 WHOLE 2 8 1\n"
  })
}

test "a connection that has made a mailbox doesn't start another once that's renamed" {
  with_server(() => {
    for name in ["owner", "user"] { log_in(name) }

    if each(true, false) {
      expect offer("user", 1, outline_of([])) == "CONFIRMED\n"
    } else {
      expect send("user", "END ann 0\n") == "OK\n"
    }

    expect send("owner", "RENAME ann cy\n") == "OK\n"
    expect offer("user", 1, outline_of([])) == "ERR renamed\n"
    expect send("owner", "STATUS ann\n") == "ERR missing\n"
  })
}

test "a connection can use a name that it found missing, or whose mailbox has come back" {
  with_server(() => {
    for name in ["owner", "user"] { log_in(name) }

    fill("owner", "anne", ["tea"])
    expect send("user", "STATUS anne\nSTATUS ann\n") == "WHOLE 1\nERR missing\n"
    expect keep("user", 1, 1, []) == "OK\n" and send("user", "END ann 1\n") == "ERR conflict\n"
    expect offer("user", 1, outline_of(["jam"])) == need(["jam"])
    expect send("owner", "RENAME anne ann\n") == "OK\n"
    expect send("user", "STATUS anne\nSTATUS ann\n") == "ERR missing\nWHOLE 1\n"
    expect send("owner", "RENAME ann anne\n") == "OK\n"
    expect send("user", "STATUS anne\nSTATUS ann\n") == "WHOLE 1\nERR missing\n"
  })
}

test "a connection can open just one name, and keeps to that even if it's free" {
  with_server(() => {
    for name in ["owner", "user"] { log_in(name) }

    fill("owner", "anne", [])
    expect send("user", "OPEN ann\nVERSIONS\n") == "OPENED ann\nERR missing\n"
    expect send("owner", "RENAME anne ann\n") == "OK\n"
    expect send("user", "VERSIONS\nHELD ann\nEND ann 0\n") == "ERR renamed\n".repeat(3)
    expect offer("user", 1, outline_of([])) == "ERR renamed\n"
    expect send("user", "OPEN bo\n") == "ERR syntax\n"
  })
}

test "of the renames from or to one name at once, just one happens" {
  with_server(() => {
    for name in ["a", "b", "reader"] { log_in(name) }

    fill("a", "ann", ["tea"])
    fill("b", "bo", ["jam"])
    is_same_source = each(true, false)
    (first, second) = simulate(
      only: [],
      () => tasks.all(
        () => send("a", "RENAME ann cy\n"),
        () => send("b", if is_same_source { "RENAME ann di\n" } else { "RENAME bo cy\n" }),
      ),
    )

    (tea, jam, nothing) = (list_of(["tea"]), list_of(["jam"]), "ERR missing\n")
    refusal = if is_same_source { "ERR missing\n" } else { "ERR taken\n" }
    expect [first, second].sorted() == [refusal, "OK\n"]
    expect send("reader", "HELD ann\nHELD bo\nHELD cy\nHELD di\n")
      == if first == "OK\n" {
        nothing + jam + tea + nothing
      } else if is_same_source {
        nothing + jam + nothing + tea
      } else {
        tea + nothing + jam + nothing
      }
  })
}

test "a write that starts a mailbox and a rename to its name never both succeed" {
  with_server(() => {
    for name in ["a", "b", "reader"] { log_in(name) }

    fill("a", "anne", ["tea"])
    store_pieces("b", ["jam"])
    is_empty = each(true, false)
    (renamed, written) = simulate(
      only: [],
      () => tasks.all(
        () => send("a", "RENAME anne ann\n"),
        () => if is_empty { send("b", "END ann 0\n") } else { offer("b", 1, outline_of(["jam"])) },
      ),
    )

    held = send("reader", "HELD anne\nHELD ann\n")
    if renamed == "OK\n" {
      expect written is "ERR renamed\n" | "ERR conflict\n"
      expect held == "ERR missing\n" + list_of(["tea"])
    } else {
      expect renamed == "ERR taken\n" and written == if is_empty { "OK\n" } else { "CONFIRMED\n" }
      expect held == list_of(["tea"]) + if is_empty { list_of([]) } else { list_of(["jam"]) }
    }
  })
}

test "whatever fails, a mailbox is under just one name, which is the new one if I was told so" {
  with_server(() => {
    log_in("writer")
    fill("writer", "anne", ["tea"])
    reply = simulate(() => send("writer", "RENAME anne ann\n"))

    power_loss()
    start([])
    log_in("reader")
    downloads = send("reader", "GET anne 1\nGET ann 1\n")
    was_dropped = downloads == download_of("tea") + "ERR missing\n" and reply != "OK\n"
    expect downloads == "ERR missing\n" + download_of("tea") or was_dropped
  })
}

type Name = ann | bo | cy | di
type Moves = [(Name, Name); 20]

// A move from a name that's missing makes a mailbox there instead, of a message of its own.
test "after any run of renames, each name has the mailbox that was last given it" (moves: Moves) {
  with_server(() => {
    log_in("a")
    var model = Map<Name, Text>()
    for i, (from, to) in moves {
      reply = send("a", "RENAME {from.name} {to.name}\n")
      if not model.has(from) {
        expect reply == "ERR missing\n"
        model[from] = "message {i}"
        fill("a", from.name, [model[from]])
      } else if model.has(to) {
        expect reply == "ERR taken\n"
      } else {
        expect reply == "OK\n"
        model[to] = model[from]
        model.swap_remove(from)
      }

      for name in Name.all {
        expected = model.get(name).map(message => list_of([message])) else "ERR missing\n"
        expect send("a", "HELD {name.name}\n") == expected
      }
    }
  })
}

// ## With the client

test "a renamed mailbox keeps its versions through a crash, and pushes go on from them" {
  with_server(() => {
    for letters in ["ABC", "ACD"] { expect push("anne", mailbox_of(letters)).exit_code == 0 }

    rename("anne", "ann")
    kill()
    start([])
    expect versions("ann") == "1 whole 3 3000\n2 whole 3 3000\n"
    expect pull("ann", "--version 1") == mailbox_of("ABC") and pull("ann") == mailbox_of("ACD")
    expect error_of("versions anne") == error_of("versions nobody")
    expect error_of("pull anne --out out") == error_of("pull nobody --out out")

    expect change_of(push("ann", mailbox_of("ACD"))) == "version 2: unchanged"
    returned = push("ann", mailbox_of("ACDB"))
    expect change_of(returned) == "version 3: 1 added, 0 removed" and bytes_sent(returned) <= 2_400
    expect change_of(push("anne", mailbox_of("E"))) == "version 1: 1 added, 0 removed"
    expect pull("ann") == mailbox_of("ACDB")
  })
}

test "a rename from a missing name, to a taken one or with a bad one changes nothing" {
  with_server(() => {
    expect push("ann", mailbox_of("AB")).exit_code == 0 and push("anne", []).exit_code == 0
    for name in ["anne", "ann"] { expect error_of("rename ann {name}").contains("taken") }

    expect error_of("rename nobody ann") == error_of("versions nobody")
    for bad in ["\"a b\"", "\"\"", "x".repeat(256)] {
      expect run_client("rename ann {bad}").exit_code == 2
      expect run_client("rename {bad} bo").exit_code == 2
    }

    expect versions("ann") == "1 whole 2 2000\n" and versions("anne") == "1 whole 0 0\n"
  })
}

test "a push that was cut off is carried on under the new name, and the old one can be given away" {
  with_server(() => {
    expect push("bo", mailbox_of("AB")).exit_code == 0
      and push("anne", mailbox_of("E")).exit_code == 0
    last = fingerprint.to_hex(fingerprint.of(mailbox_of("D")))
    cut_push("bo", mailbox_of("ACD"), (_, request) => request.contains(last))
    rename("bo", "bo-left")
    expect versions("bo-left") == "1 whole 2 2000\n2 partial 2 2000\n"
    expect change_of(push("bo-left", mailbox_of("ACD"))) == "version 2: 2 added, 1 removed"

    rename("anne", "bo")
    expect versions("bo") == "1 whole 1 1000\n" and pull("bo") == mailbox_of("E")
  })
}

// Runs a command on `bo`, which is A B and is renamed after this many round trips. The first two
// log in and look at it. Its name may then go to a mailbox whose messages are numbered alike.
fn interrupt_with_rename(arguments: Str, trip: Int) {
  expect push("bo", mailbox_of("AB")).exit_code == 0
  expect push("cy", mailbox_of("CD")).exit_code == 0
  is_name_reused = each(true, false)
  relayed = relay(arguments, gets_per_trip: 1, choose: (trips, _) => {
    if trips == trip {
      rename("bo", "bo-left")
      if is_name_reused { rename("cy", "bo") }
    }

    :pass
  })

  expect relayed.trips > trip and relayed.ended.exit_code == 1
  expect versions("bo") == if is_name_reused { "1 whole 2 2000\n" } else { "" }
  expect pull(if is_name_reused { "bo" } else { "cy" }) == mailbox_of("CD")
}

test "a pull whose mailbox is renamed fails, and never gives a mix of two" {
  with_server(() => {
    interrupt_with_rename("pull bo --out out", each(2, 3))
    expect host("desk").read_file_bytes("out") is none and pull("bo-left") == mailbox_of("AB")
  })
}

test "a pull that meets a rename or a crash halfway leaves an existing file as it was" {
  with_server(() => {
    for letters in ["AB", "AB".repeat(300)] {
      expect push("di", mailbox_of(letters)).exit_code == 0
    }

    host("desk").write_file("out", "old")
    relayed = relay("pull di --out out", gets_per_trip: 300, choose: (trips, _) => {
      if trips != 3 { return :pass }
      if each(true, false) {
        rename("di", "diana")
        return :pass
      }

      kill()
      :cut
    })

    expect relayed.ended.exit_code == 1 and host("desk").read_file("out") == "old"
  })
}

test "a push whose mailbox is renamed fails, adds to no other, and is finished under the new name" {
  set_time_limit(120s)
  with_server(() => {
    (letters, last_trip) = each(("ABE", 8), ("BEA", 9))
    file = mailbox_of(letters)
    host("desk").write_file("file", file)

    interrupt_with_rename("push bo file", each(2..=last_trip))
    expect push("bo-left", file).exit_code == 0
    expect versions("bo-left") == "1 whole 2 2000\n2 whole 3 3000\n" and pull("bo-left") == file
  })
}

// Holds the push at its file, which is called "file", while another machine renames mailboxes.
fn push_across_renames(arguments: Str, renames: [Str]) {
  host("desk").set_disk_fault(:stalled("file"))
  command = "TOKEN={token} --server server:8090"
  running = host("desk").start_command("{command} push {arguments}", program: "client")
  wait(1s)
  for names in renames {
    expect host("office").run_command("{command} rename {names}", program: "client").exit_code == 0
  }

  host("desk").set_disk_fault(:ok)
  expect running.wait_for_exit(10s) == 1 and running.stderr().contains("check the name")
}

test "a push that's reading its file doesn't go on with the mailbox that takes its name" {
  with_server(() => {
    (theirs, options) = each(("E", "--replace"), ("", ""))
    expect push("bo", mailbox_of("BCD")).exit_code == 0
    expect push("new-bo", mailbox_of(theirs)).exit_code == 0
    host("desk").write_file("file", mailbox_of("BCDA"))

    push_across_renames("bo file {options}", ["bo bo-left", "new-bo bo"])
    expect versions("bo") == "1 whole {theirs.size} {theirs.size * 1_000}\n"
    expect versions("bo-left") == "1 whole 3 3000\n"
    expect change_of(push("bo-left", mailbox_of("BCDA"))) == "version 2: 1 added, 0 removed"
  })
}

test "a push that's reading its file doesn't make a second mailbox, or join one at a free name" {
  with_server(() => {
    expect push("bo", mailbox_of("BCD")).exit_code == 0
    host("desk").write_file("file", mailbox_of("BCDA"))
    push_across_renames("bo file", ["bo bo-left"])
    expect error_of("versions bo") == error_of("versions nobody")
    expect change_of(push("bo", mailbox_of("E"))) == "version 1: 1 added, 0 removed"

    expect push("new-cy", mailbox_of("E")).exit_code == 0
    push_across_renames("cy file --replace", ["new-cy cy"])
    expect versions("cy") == "1 whole 1 1000\n"
  })
}

table Mail | letters: Str {
  empty    | ""
  kept     | "AB"
  grown    | "ABE"
  other    | "CD"
}

// The server only knows a push by its requests, so a rename before each of them stands for one at
// any moment after the first reply. `mine` leaves the name `bo`, and `theirs` takes it.
test "once a push has connected, any rename from or to its name stops it" {
  set_time_limit(120s)
  (mine, theirs): (Mail?, Mail?) = each(
    (:kept, none),
    (:kept, each(Mail.empty, Mail.kept, Mail.other)),
    (none, each(Mail.empty, Mail.kept)),
  )
  (file, trip) = (each(Mail.empty, Mail.kept, Mail.grown), each(1..=8))
  with_server(() => {
    for (name, mail) in [("bo", mine), ("cy", theirs)] {
      if mail is some(held) { expect push(name, mailbox_of(held.letters)).exit_code == 0 }
    }

    expected = versions("cy")
    host("desk").write_file("file", mailbox_of(file.letters))
    relayed = relay("push bo file --replace", (trips, _) => {
      if trips == trip {
        if versions("bo") != "" { rename("bo", "bo-left") }
        if theirs is not none { rename("cy", "bo") }
      }

      :pass
    })

    if relayed.trips <= trip { return }  // It was over by then.
    expect relayed.ended.exit_code == 1 and relayed.ended.stderr.contains("check the name")
    expect versions("bo") == expected
  })
}

test "another company can't rename my mailbox, and can use its name" {
  with_server(() => {
    expect push("ann", mailbox_of("ACDB")).exit_code == 0
    expect error_of("rename ann x", rival_token) == error_of("rename nobody x", rival_token)

    host("desk").write_file("mine", mailbox_of("B"))
    for command in ["push mine mine", "rename mine ann", "pull ann --out theirs"] {
      expect run_client(command, rival_token).exit_code == 0
    }

    expect host("desk").read_file_bytes("theirs") == mailbox_of("B")
    expect pull("ann") == mailbox_of("ACDB")
  })
}
