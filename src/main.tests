// These tests run the real main on a simulated network, disk and clock.
import server/scenarios { checkpoint, send_sigterm, write_bytes }
import /share/fingerprint

with scenarios

fn with_server(scenario: fn()) {
  tokens = "TOKENS=acme:acme-0123456789abcdef,rival:rival-0123456789abcdef"
  scenarios.run(main, settings: [tokens, "--listen", "127.0.0.1:8090", "--data", "data"], scenario)
}

// Sends bytes on the named connection, which stays open, and returns the reply, if there is one.
fn send(connection: Str, request: [u8]) -> Text {
  write_bytes(connection, request, 10s).bytes().utf8_lossy()
}

fn log_in(connection: Str, company: Str = "acme") {
  expect send(connection, "LOGIN {company}-0123456789abcdef\n") == "OK\n"
}

fn name_of(content: [u8]) -> Text { fingerprint.to_hex(fingerprint.of(content)) }

fn send_piece(connection: Str, content: [u8]) -> Text {
  send(connection, concat(["PIECE {name_of(content)} {content.size}\n", content]))
}

test "nothing is done without a token" {
  with_server(() => {
    line = each("LOGIN wrong", "LOGIN ", "PIECE {name_of("a")} 1")
    reply = write_bytes("stranger", "{line}\nLOGIN acme-0123456789abcdef\n", 1s)
    expect reply.bytes() == "ERR denied\n" and reply.is_closed()
  })
}

test "a piece is stored only under its own fingerprint" {
  with_server(() => {
    log_in("a")
    expect send("a", "PIECE {name_of("tea")} 3\nsea") == "ERR mismatch\n"
    expect send_piece("a", "tea") == "STORED\n"
    expect send_piece("a", "tea") == "STORED\n"
  })
}

test "a line that isn't a request closes the connection" {
  with_server(() => {
    log_in("a")
    name = name_of("")
    line = each("HELLO", "PIECE {name} 0", "PIECE {name} 1048577", "PIECE 00 1", "x".repeat(2_000))
    reply = write_bytes("a", "{line}\n", 1s)
    expect reply.bytes() == "ERR syntax\n" and reply.is_closed()
  })
}

test "a shutdown doesn't wait for an idle client" {
  with_server(() => {
    log_in("a")
    since = checkpoint()
    send_sigterm()
    expect since.exit_codes() == [0]
    expect checkpoint().at - since.at < 1_000
  })
}
