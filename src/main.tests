// These tests run the real main on a simulated network, disk and clock.
import codec
import runtime
import tasks
import server/scenarios { power_loss, set_disk_fault, start, checkpoint, send_sigterm, write_bytes }
import ./setup { server_settings, token, with_server }
import ./wire {
  download_of, fill, keep, list_of, log_in, name_of, need, offer, offer_to, outline_of, send,
  send_piece, store_pieces,
}

with scenarios

test "nothing is done without a token" {
  with_server(() => {
    line = each("LOGIN wrong", "LOGIN ", "PIECE {name_of("a")} 1")
    reply = write_bytes("stranger", "{line}\nLOGIN {token}\n", 1s)
    expect reply.bytes() == "ERR denied\n" and reply.is_closed()
  })
}

test "a piece is stored only under its own fingerprint" {
  with_server(() => {
    log_in("a")
    expect send("a", "PIECE {name_of("tea")} 3\nsea") == "ERR mismatch\n"
    expect send_piece("a", "tea") == "STORED\n"
    expect send_piece("a", "tea") == "STORED\n"
  })
}

test "a line that isn't a request closes the connection" {
  with_server(() => {
    log_in("a")
    name = name_of("")
    line = each(
      "HELLO",
      "PIECE {name} 0",
      "PIECE {name} 1048577",
      "PIECE 00 1",
      "x".repeat(2_000),
      "OFFER ann 1 65 1 1",
      "KEEP ann 1 4097 1",
      "KEEP ann {Int.max_value()} 2 1",
      "GET ann 1 0",
      "VERSIONS",
      "RENAME ann",
      "RENAME ann {"x".repeat(256)}",
    )
    reply = write_bytes("a", "{line}\n", 1s)
    expect reply.bytes() == "ERR syntax\n" and reply.is_closed()
  })
}

test "a shutdown doesn't wait for an idle client" {
  with_server(() => {
    log_in("a")
    since = checkpoint()
    send_sigterm()
    expect since.exit_codes() == [0]
    expect checkpoint().at - since.at < 1_000
  })
}

test "a message is confirmed once its last piece is stored, and a restart keeps the earlier ones" {
  with_server(() => {
    outline = outline_of(["head", "deck", "tail", "deck"])
    log_in("a")
    expect offer("a", 1, outline) == need(["head", "deck", "tail"])
    store_pieces("a", ["deck"])

    power_loss()
    start([])
    log_in("b")
    expect offer("b", 1, outline) == need(["head", "tail"])
    store_pieces("b", ["head"])
    expect offer("b", 1, outline) == need(["tail"])
    store_pieces("b", ["tail"])
    for _ in 0..2 { expect offer("b", 1, outline) == "CONFIRMED\n" }

    expect offer("b", 1, outline_of(["deck", "note"]), mailbox: "bo") == need(["note"])
  })
}

test "an outline that doesn't add up to its message is refused" {
  with_server(() => {
    log_in("a")
    store_pieces("a", ["tea"])
    expect offer("a", 1, "{name_of("sea")}\n3 {name_of("tea")}\n") == "ERR mismatch\n"
    expect offer("a", 1, "{name_of("tea")}\n{each(2, 4)} {name_of("tea")}\n") == "ERR mismatch\n"
    expect offer("a", 1, "tea\n") == "ERR outline\n"
    expect offer("a", 1, outline_of(["tea"])) == "CONFIRMED\n"
  })
}

test "messages are confirmed in order, and never replaced" {
  with_server(() => {
    log_in("a")
    store_pieces("a", ["one", "two"])
    expect offer("a", 2, outline_of(["two"])) == "ERR gap\n"
    expect offer("a", 1, outline_of(["one"])) == "CONFIRMED\n"
    expect offer("a", 1, outline_of(["two"])) == "ERR conflict\n"
    expect offer("a", 2, outline_of(["two"])) == "CONFIRMED\n"
  })
}

test "of the clients that offer different messages under one number at once, just one is confirmed" {
  with_server(() => {
    names: [Str] = ["a", "b", "c"]
    for name in names { log_in(name) }

    store_pieces("a", names)
    replies = simulate(only: [], () => tasks.map(names, name => offer(name, 1, outline_of([name]))))
    expect replies.sorted() == ["CONFIRMED\n", "ERR conflict\n", "ERR conflict\n"]
  })
}

test "a message can be downloaded once it's confirmed, and not before" {
  with_server(() => {
    parts: [Str] = ["Subject: x\r\n\n", "body\r", "Subject: x\r\n\n"]
    log_in("a")
    store_pieces("a", parts)
    expect send("a", "GET ann 1\n") == "ERR missing\n"
    expect offer("a", 1, outline_of(parts)) == "CONFIRMED\n"
    expect offer("a", 2, outline_of([])) == "CONFIRMED\n"
    expect send("a", "GET ann 1\nGET ann 2\n") == download_of(parts.join("")) + download_of("")
  })
}

test "a mailbox is whole from when it's ended with the right count until it grows" {
  with_server(() => {
    log_in("a")
    expect send("a", "STATUS ann\nEND ann 1\n") == "ERR missing\nERR conflict\n"
    expect send("a", "END ann 0\nSTATUS ann\n") == "OK\nWHOLE 0\n"
    expect offer("a", 1, outline_of([])) == "CONFIRMED\n"
    expect send("a", "END ann {each(0, 2)}\nSTATUS ann\n") == "ERR conflict\nPARTIAL 1\n"
    expect send("a", "END ann 1\n") == "OK\n"
    expect offer("a", 1, outline_of([])) == "CONFIRMED\n"
    expect send("a", "STATUS ann\n") == "WHOLE 1\n"
  })
}

test "a whole mailbox that grows gets a new version, and a partial one doesn't" {
  with_server(() => {
    log_in("a")
    store_pieces("a", ["tea"])
    expect send("a", "VERSIONS ann\nEND ann 0\nEND ann 0\n") == "ERR missing\nOK\nOK\n"
    for number in 1..=2 {
      expect offer("a", number, outline_of(["tea"])) == "CONFIRMED\n"
    }

    expect send("a", "VERSIONS ann\n") == "VERSIONS 2\n1 WHOLE 0 0 1\n2 PARTIAL 2 6 1\n"
    expect send("a", "END ann 2\n") == "OK\n"
    expect offer("a", 3, outline_of(["tea", "jam"])) == need(["jam"])
    expect send("a", "VERSIONS ann\n") == "VERSIONS 2\n1 WHOLE 0 0 1\n2 WHOLE 2 6 1\n"
  })
}

test "a new series overtakes the last, which can still be read but not added to or ended" {
  with_server(() => {
    log_in("a")
    store_pieces("a", ["tea", "jam"])
    expect offer_to("a", 1, 1, "tea") == "CONFIRMED\n"
    expect offer_to("a", 2, 2, "jam") == "ERR gap\n" and offer_to("a", 3, 1, "jam") == "ERR gap\n"
    expect offer_to("a", 2, 1, "jam") == "CONFIRMED\n"
    expect offer_to("a", 1, 2, "jam") == "ERR conflict\n"
    expect send("a", "END ann 1\nEND ann 1 2\nEND ann 0 3\n") == "ERR conflict\nOK\nOK\n"
    expect send("a", "VERSIONS ann\n")
      == "VERSIONS 3\n1 PARTIAL 1 3 1\n2 WHOLE 1 3 2\n3 WHOLE 0 0 3\n"
    expect send("a", "GET ann 1 1\nGET ann 1 2\n") == download_of("tea") + download_of("jam")
    expect send("a", "GET ann 1 3\n") == "ERR missing\n"
  })
}

test "the messages of a version are listed, and so are all that the mailbox holds" {
  with_server(() => {
    log_in("a")
    store_pieces("a", ["tea", "toast", "jam"])
    expect offer_to("a", 1, 1, "tea") == "CONFIRMED\n" and send("a", "END ann 1\n") == "OK\n"
    expect offer_to("a", 1, 2, "toast") == "CONFIRMED\n"
    expect offer_to("a", 2, 1, "jam") == "CONFIRMED\n"
    expect send("a", "LIST ann 1\n") == list_of(["tea"])
    expect send("a", "LIST ann 2\n") == list_of(["tea", "toast"])
    expect send("a", "LIST ann 3\nLIST ann 4\n") == list_of(["jam"]) + "ERR missing\n"
    expect send("a", "HELD ann\n") == list_of(["tea", "toast", "jam"])
  })
}

test "held messages are kept in any order, all or none, and it's safe to repeat that" {
  with_server(() => {
    log_in("a")
    fill("a", "ann", ["tea", "toast"])
    expect keep("a", 2, 1, [1, each(0, 3, u64.max_value())]) == "ERR missing\n"
    expect keep("a", 2, 2, [1]) == "ERR gap\n"
    expect send("a", "VERSIONS ann\n") == "VERSIONS 1\n1 WHOLE 2 8 1\n"
    for _ in 0..2 { expect keep("a", 2, 1, [2, 1, 2]) == "OK\n" }

    expect keep("a", 2, 3, [1, 1]) == "ERR conflict\n" and keep("a", 1, 3, [1]) == "ERR conflict\n"
    expect send("a", "VERSIONS ann\n") == "VERSIONS 2\n1 WHOLE 2 8 1\n2 PARTIAL 3 13 2\n"
    expect send("a", "LIST ann 2\n") == list_of(["toast", "tea", "toast"])
    expect send("a", "HELD ann\nGET ann 2 2\n") == list_of(["tea", "toast"]) + download_of("tea")
  })
}

test "an offer can keep the messages before it, and is refused if they are" {
  with_server(() => {
    log_in("a")
    fill("a", "ann", ["tea", "toast"])
    expect offer_to("a", 2, 2, "jam", kept: [2]) == need(["jam"])
    store_pieces("a", ["jam"])
    expect offer_to("a", 2, 2, "jam", kept: [1]) == "ERR conflict\n"
    expect send("a", "LIST ann 2\n") == list_of(["toast"])
    expect offer_to("a", 2, 3, "jam", kept: [1]) == "CONFIRMED\n"
    expect send("a", "LIST ann 2\n") == list_of(["toast", "tea", "jam"])
  })
}

test "a later version counts for 512 bytes of quota, and a kept message for 100" {
  first = 4 * 512 + 8 + outline_of(["tea"]).size + outline_of(["toast"]).size
  room = each(711, 712)
  with_server(quota: first + room, () => {
    log_in("a")
    fill("a", "ann", ["tea", "toast"])
    expect keep("a", 2, 1, [2, 1]) == if room == 712 { "OK\n" } else { "ERR quota\n" }
    expect send("a", "END ann 2 2\n") == if room == 712 { "OK\n" } else { "ERR conflict\n" }
  })
}

test "an old client's pull keeps to its version, and a later one is refused" {
  with_server(() => {
    log_in("a")
    store_pieces("a", ["one", "two"])
    for i, message in ["one", "two"] { expect offer_to("a", 1, i + 1, message) == "CONFIRMED\n" }

    expect send("a", "END ann 2\nSTATUS ann\nGET ann 1\n") == "OK\nWHOLE 2\n" + download_of("one")
    for i, message in ["two", "one"] { expect offer_to("a", 2, i + 1, message) == "CONFIRMED\n" }

    expect send("a", "GET ann 2\nSTATUS ann\n") == download_of("two") + "ERR old_client\n"
  })
}

test "another company can't read a message, use its pieces or tell that they're held" {
  with_server(() => {
    log_in("a")
    store_pieces("a", ["plan"])
    expect offer("a", 1, outline_of(["plan"])) == "CONFIRMED\n"

    log_in("r", company: "rival")
    expect send("r", "GET ann 1\nSTATUS ann\nVERSIONS ann\nLIST ann 1\nHELD ann\n")
      == "ERR missing\n".repeat(5)
    expect keep("r", 1, 1, [1]) == "ERR missing\n"
    expect offer("r", 1, outline_of(["plan"])) == need(["plan"])
    expect offer("r", 1, outline_of([])) == "CONFIRMED\n"
    expect send("a", "GET ann 1\n") == download_of("plan")
  })
}

// This runs many times, with a crash, a power loss, a full disk or a failed sync at each step.
test "whatever fails, a stored piece is kept, and a confirmed message comes back whole" {
  with_server(() => {
    outline = outline_of(["head", "deck"])
    log_in("writer")
    store_pieces("writer", ["head"])
    (stored, offered) = simulate(() => (send_piece("writer", "deck"), offer("writer", 1, outline)))

    power_loss()
    start([])
    log_in("reader")
    download = send("reader", "GET ann 1\n")
    was_dropped = download == "ERR missing\n" and offered != "CONFIRMED\n"
    expect download == download_of("headdeck") or was_dropped

    if stored != "STORED\n" { store_pieces("reader", ["deck"]) }
    expect offer("reader", 1, outline) == "CONFIRMED\n"
    expect send("reader", "GET ann 1\n") == download_of("headdeck")
  })
}

// "slides!" is c2xpZGVzIQ== in base64.
fn outline_of_slides(written: Str, runs: Str) -> Text {
  name = name_of(written)
  "{name}\n{written.size} {name} base64 {name_of("slides!")} {runs}\n"
}

test "an attachment is sent once, however it's wrapped" {
  with_server(() => {
    narrow = outline_of_slides("c2xp\nZGVz\nIQ==\n", "2,4,0,0a 1,2,0,3d3d0a")
    log_in("a")
    expect offer("a", 1, narrow) == need(["slides!"])
    store_pieces("a", ["slides!"])
    expect offer("a", 1, narrow) == "CONFIRMED\n"
    expect offer("a", 2, outline_of_slides("c2xpZGVzIQ\r\n", "1,10,0,0d0a")) == "CONFIRMED\n"
    expect send("a", "GET ann 1\n") == download_of("c2xp\nZGVz\nIQ==\n")
    expect send("a", "GET ann 2\n") == download_of("c2xpZGVzIQ\r\n")
  })
}

test "an attachment that its recipe doesn't reproduce is asked for literally" {
  with_server(() => {
    written = "c2xpZGVzIQ==\r\n"
    outline = outline_of_slides(written, each("1,10,0,3d3d0a0d", "1,10,0,3d3d0a", "9,99,0,"))
    log_in("a")
    store_pieces("a", ["slides!"])
    for _ in 0..2 { expect offer("a", 1, outline) == need([written]) }

    expect send("a", "GET ann 1\n") == "ERR missing\n"
    store_pieces("a", [written])
    expect offer("a", 1, outline) == "CONFIRMED\n"
    expect send("a", "GET ann 1\n") == download_of(written)
  })
}

test "in a message with good and bad recipes, just the bad ones are asked for literally" {
  with_server(() => {
    // These are "slides!" with four different endings, and any of their recipes may be wrong.
    endings: [Str] = ["\n", "\r\n", "=\n", "==\n"]
    wrong = each(0..16)
    var message = "", lines = "", literal = List<Text>()
    for i, ending in endings + endings {
      written = "c2xpZGVzIQ{ending}"
      is_wrong = (wrong >> (i % 4)) & 1 == 1
      insert = codec.hex(if is_wrong { ending.replace("\n", " ") } else { ending })
      message.add("--{written}")
      lines.add("2 {name_of("--")}\n")
      lines.add("{written.size} {name_of(written)} base64 {name_of("slides!")} 1,10,0,{insert}\n")
      if is_wrong { literal.push_unique(written) }
    }

    outline = "{name_of(message)}\n{lines}"
    log_in("a")
    expect offer("a", 1, outline) == need(["--", "slides!"])
    store_pieces("a", ["--", "slides!"])
    for i, written in literal {
      expect offer("a", 1, outline) == need(literal[i..].map(text => text[..]))
      expect send("a", "GET ann 1\n") == "ERR missing\n"
      store_pieces("a", [written])
    }

    expect offer("a", 1, outline) == "CONFIRMED\n"
    expect send("a", "GET ann 1\n") == download_of(message)
  })
}

test "a company at its quota can add nothing, but can still read, and doesn't hold up another" {
  outline = outline_of(["tea"])
  with_server(quota: (512 + 3) + (512 + outline.size), () => {
    log_in("a")
    store_pieces("a", ["tea", "tea"])
    expect offer("a", 1, outline) == "CONFIRMED\n"
    expect send_piece("a", "x") == "ERR quota\n"
    expect offer("a", 2, outline) == "ERR quota\n"
    expect send("a", "END bo 0\nEND ann 1\n") == "ERR quota\nOK\n"
    expect send("a", "GET ann 1\n") == download_of("tea")

    log_in("r", company: "rival")
    store_pieces("r", ["x"])
  })
}

test "a piece that meets a full disk isn't counted as held" {
  with_server(() => {
    log_in("a")
    set_disk_fault(:full)
    expect send_piece("a", "tea") == "ERR down\n"
    set_disk_fault(:ok)
    log_in("b")
    expect offer("b", 1, outline_of(["tea"])) == need(["tea"])
  })
}

test "a write that finds memory short is told that the server is busy, and not down" {
  with_server(() => {
    log_in("a")
    runtime.simulate_memory_shortage(true)
    expect send_piece("a", "tea") == "ERR busy\n"
  })
}

// The store ends a read when others' writes have left it too far behind. Here, that's every read
// about ann.
fn run_with_slow_reads() {
  var opened = saved_state_disk.open_in(database, "data", store_options)
  opened.fail_reads("ann")
  tokens = config.tokens_from_env("TOKENS")
  options = cli.read<Options>("server")
  with saved_state.Store = edit opened {
    database.upkeep().run(() => run_listener(options.listen, tokens, options.quota))
  }
}

fn main_with_slow_reads() -> u8 {
  run_with_slow_reads() catch _ { return 1 }
  0
}

test "a request whose reads keep being ended is told that the server is busy, and not down" {
  settings = server_settings()
  scenarios.run(main_with_slow_reads, settings: settings.map(setting => setting[..]), () => {
    log_in("a")
    reply = match each(0..3) {
      0 => offer("a", 1, outline_of([]))
      1 => keep("a", 1, 1, [1])
      else => send(
        "a",
        each("OPEN ann", "END ann 0", "VERSIONS ann", "LIST ann 1", "HELD ann", "GET ann 1") + "\n",
      )
    }

    expect reply == "ERR busy\n"
  })
}

// The second client's change finds its work done by the first, which may not be on disk yet.
test "whatever fails, a message that two clients offer at once is kept if either was confirmed" {
  with_server(() => {
    names: [Str] = ["a", "b"]
    for name in names { log_in(name) }

    store_pieces("a", ["deck"])
    replies = simulate(() => tasks.map(names, name => offer(name, 1, outline_of(["deck"]))))

    power_loss()
    start([])
    log_in("reader")
    download = send("reader", "GET ann 1\n")
    was_dropped = download == "ERR missing\n" and not replies.has("CONFIRMED\n")
    expect download == download_of("deck") or was_dropped
  })
}
