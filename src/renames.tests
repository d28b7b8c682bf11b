// These tests rename mailboxes at the protocol.
import tasks
import server/scenarios { power_loss, start }
import ./setup { with_server }
import ./wire {
  download_of, fill, keep, list_of, log_in, need, offer, offer_to, outline_of, send, store_pieces,
}

with scenarios

test "every request finds a renamed mailbox under its new name, and the old name is free" {
  with_server(() => {
    log_in("a")
    fill("a", "anne", ["tea", "jam"])
    expect send("a", "RENAME anne ann\n") == "OK\n"
    expect send("a", "STATUS anne\nVERSIONS anne\nLIST anne 1\nHELD anne\nGET anne 1\n")
      == "ERR missing\n".repeat(5)
    expect send("a", "STATUS ann\nLIST ann 1\nHELD ann\nGET ann 2\n")
      == "WHOLE 2\n" + list_of(["tea", "jam"]).repeat(2) + download_of("jam")
    expect keep("a", 2, 1, [2]) == "OK\n" and keep("a", 1, 1, [1], "anne") == "ERR missing\n"

    fill("a", "anne", ["toast"])
    expect send("a", "VERSIONS anne\n") == "VERSIONS 1\n1 WHOLE 1 5 1\n"
    expect send("a", "VERSIONS ann\n") == "VERSIONS 2\n1 WHOLE 2 6 1\n2 PARTIAL 1 3 2\n"
  })
}

test "a rename is refused as missing, then as taken, and then if 1,000 bytes don't fit" {
  room = each(999, 1_000)
  with_server(quota: 2 * 512 + room, () => {
    log_in("a")
    for name in ["ann", "bo"] { fill("a", name, []) }

    expect send("a", "RENAME cy ann\nRENAME cy cy\nRENAME cy di\n") == "ERR missing\n".repeat(3)
    expect send("a", "RENAME ann bo\nRENAME ann ann\n") == "ERR taken\n".repeat(2)
    expect send("a", "RENAME ann cy\nSTATUS ann\nSTATUS cy\n")
      == if room == 1_000 {
        "OK\nERR missing\nWHOLE 0\n"
      } else {
        "ERR quota\nWHOLE 0\nERR missing\n"
      }

    expect send("a", "RENAME bo bo\nRENAME bo di\n") == "ERR taken\nERR quota\n"
  })
}

test "a connection that has used a name never reaches another mailbox by it" {
  with_server(() => {
    for name in ["owner", "user"] { log_in(name) }

    fill("owner", "ann", ["tea", "jam"])
    fill("owner", "bo", ["oats", "milk"])
    if each(true, false) {
      expect send("user", "GET ann 1\n") == download_of("tea")
    } else {
      expect offer("user", 1, outline_of(["tea"])) == "CONFIRMED\n"
    }

    reads = "STATUS ann\nVERSIONS ann\nLIST ann 1\nHELD ann\nGET ann 2\n"
    expect send("owner", "RENAME ann cy\n") == "OK\n"
    expect send("user", reads) == "ERR missing\n".repeat(5)
    expect send("user", "END ann 0\n") == "ERR renamed\n"

    if each(true, false) {
      expect send("owner", "RENAME bo ann\n") == "OK\n"
    } else {
      fill("owner", "ann", ["oats", "milk"])
    }

    expect send("user", reads + "END ann 0 2\n") == "ERR renamed\n".repeat(6)
    expect keep("user", 1, 3, [1]) == "ERR renamed\n"
    for number in 1..=3 { expect offer_to("user", 1, number, "tea") == "ERR renamed\n" }

    expect send("user", "VERSIONS cy\n") == "VERSIONS 1\n1 WHOLE 2 6 1\n"
    expect send("owner", "VERSIONS ann\n") == "VERSIONS 1\n1 WHOLE 2 8 1\n"
  })
}

test "a connection that has made a mailbox doesn't start another once that's renamed" {
  with_server(() => {
    for name in ["owner", "user"] { log_in(name) }

    if each(true, false) {
      expect offer("user", 1, outline_of([])) == "CONFIRMED\n"
    } else {
      expect send("user", "END ann 0\n") == "OK\n"
    }

    expect send("owner", "RENAME ann cy\n") == "OK\n"
    expect offer("user", 1, outline_of([])) == "ERR renamed\n"
    expect send("owner", "STATUS ann\n") == "ERR missing\n"
  })
}

test "a connection can use a name that it found missing, or whose mailbox has come back" {
  with_server(() => {
    for name in ["owner", "user"] { log_in(name) }

    fill("owner", "anne", ["tea"])
    expect send("user", "STATUS anne\nSTATUS ann\n") == "WHOLE 1\nERR missing\n"
    expect keep("user", 1, 1, []) == "OK\n" and send("user", "END ann 1\n") == "ERR conflict\n"
    expect offer("user", 1, outline_of(["jam"])) == need(["jam"])
    expect send("owner", "RENAME anne ann\n") == "OK\n"
    expect send("user", "STATUS anne\nSTATUS ann\n") == "ERR missing\nWHOLE 1\n"
    expect send("owner", "RENAME ann anne\n") == "OK\n"
    expect send("user", "STATUS anne\nSTATUS ann\n") == "WHOLE 1\nERR missing\n"
  })
}

test "a connection can open just one name, and keeps to that even if it's free" {
  with_server(() => {
    for name in ["owner", "user"] { log_in(name) }

    fill("owner", "anne", [])
    expect send("user", "OPEN ann\nVERSIONS\n") == "OPENED ann\nERR missing\n"
    expect send("owner", "RENAME anne ann\n") == "OK\n"
    expect send("user", "VERSIONS\nHELD ann\nEND ann 0\n") == "ERR renamed\n".repeat(3)
    expect offer("user", 1, outline_of([])) == "ERR renamed\n"
    expect send("user", "OPEN bo\n") == "ERR syntax\n"
  })
}

test "of the renames from or to one name at once, just one happens" {
  with_server(() => {
    for name in ["a", "b", "reader"] { log_in(name) }

    fill("a", "ann", ["tea"])
    fill("b", "bo", ["jam"])
    is_same_source = each(true, false)
    (first, second) = simulate(
      only: [],
      () => tasks.all(
        () => send("a", "RENAME ann cy\n"),
        () => send("b", if is_same_source { "RENAME ann di\n" } else { "RENAME bo cy\n" }),
      ),
    )

    (tea, jam, nothing) = (list_of(["tea"]), list_of(["jam"]), "ERR missing\n")
    refusal = if is_same_source { "ERR missing\n" } else { "ERR taken\n" }
    expect [first, second].sorted() == [refusal, "OK\n"]
    expect send("reader", "HELD ann\nHELD bo\nHELD cy\nHELD di\n")
      == if first == "OK\n" {
        nothing + jam + tea + nothing
      } else if is_same_source {
        nothing + jam + nothing + tea
      } else {
        tea + nothing + jam + nothing
      }
  })
}

test "a write that starts a mailbox and a rename to its name never both succeed" {
  with_server(() => {
    for name in ["a", "b", "reader"] { log_in(name) }

    fill("a", "anne", ["tea"])
    store_pieces("b", ["jam"])
    is_empty = each(true, false)
    (renamed, written) = simulate(
      only: [],
      () => tasks.all(
        () => send("a", "RENAME anne ann\n"),
        () => if is_empty { send("b", "END ann 0\n") } else { offer("b", 1, outline_of(["jam"])) },
      ),
    )

    held = send("reader", "HELD anne\nHELD ann\n")
    if renamed == "OK\n" {
      expect written is "ERR renamed\n" | "ERR conflict\n"
      expect held == "ERR missing\n" + list_of(["tea"])
    } else {
      expect renamed == "ERR taken\n" and written == if is_empty { "OK\n" } else { "CONFIRMED\n" }
      expect held == list_of(["tea"]) + if is_empty { list_of([]) } else { list_of(["jam"]) }
    }
  })
}

test "whatever fails, a mailbox is under just one name, which is the new one if I was told so" {
  with_server(() => {
    log_in("writer")
    fill("writer", "anne", ["tea"])
    reply = simulate(() => send("writer", "RENAME anne ann\n"))

    power_loss()
    start([])
    log_in("reader")
    downloads = send("reader", "GET anne 1\nGET ann 1\n")
    was_dropped = downloads == download_of("tea") + "ERR missing\n" and reply != "OK\n"
    expect downloads == "ERR missing\n" + download_of("tea") or was_dropped
  })
}

type Name = ann | bo | cy | di
type Moves = [(Name, Name); 20]

// A move from a name that's missing makes a mailbox there instead, of a message of its own.
test "after any run of renames, each name has the mailbox that was last given it" (moves: Moves) {
  with_server(() => {
    log_in("a")
    var model = Map<Name, Text>()
    for i, (from, to) in moves {
      reply = send("a", "RENAME {from.name} {to.name}\n")
      if not model.has(from) {
        expect reply == "ERR missing\n"
        model[from] = "message {i}"
        fill("a", from.name, [model[from]])
      } else if model.has(to) {
        expect reply == "ERR taken\n"
      } else {
        expect reply == "OK\n"
        model[to] = model[from]
        model.swap_remove(from)
      }

      for name in Name.all {
        expected = model.get(name).map(message => list_of([message])) else "ERR missing\n"
        expect send("a", "HELD {name.name}\n") == expected
      }
    }
  })
}
