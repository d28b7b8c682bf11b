// These tests run the real client against the real server, on two simulated machines.
import tasks
import server/scenarios { CommandResult, host, write_bytes }
import /share/samples { base64_lines, in_mbox, mail_with, noise }
import ./main as server
import ./client/main as client

with scenarios

const token = "acme-0123456789abcdef"

fn with_server(scenario: fn()) {
  settings: [Str] = ["TOKENS=acme:{token}", "--listen", "0.0.0.0:8090", "--data", "data"]
  scenarios.run(server.main, settings: settings, other_programs: _ => client.main(), scenario)
}

fn run_client(arguments: Str) -> CommandResult {
  host("desk").run_command("TOKEN={token} --server server:8090 {arguments}", program: "client")
}

fn push(mailbox: Str, file: [u8]) -> CommandResult {
  host("desk").write_file("{mailbox}.mbox", file)
  run_client("push {mailbox} {mailbox}.mbox")
}

fn bytes_sent(pushed: CommandResult) -> Int {
  expect pushed.exit_code == 0
  pushed.stdout.words().get(4)?.replace(",", "").to_int() else panic("no count of bytes")
}

fn status(mailbox: Str) -> Text {
  reply = write_bytes("probe", "LOGIN {token}\nSTATUS {mailbox}\n", 10s)
  scenarios.close("probe")
  reply.bytes().utf8_lossy().trim_prefix("OK\n").trim_end()
}

// A mailbox of two messages, of which the first has this attachment.
fn mailbox_with(deck: [u8], width: Int = 76, ending: Str = "\r\n") -> List<u8> {
  in_mbox(mail_with(base64_lines(deck, width, ending))) + in_mbox("Subject: Hi\n\n>From me\n")
}

test "a colleague's copy of an attachment isn't sent again" {
  with_server(() => {
    deck = noise(20_000)
    expect 20_000 < bytes_sent(push("ann", mailbox_with(deck))) < 22_500
    expect bytes_sent(push("bo", mailbox_with(deck, 61, "\n"))) < 1_000
    expect status("ann") == "WHOLE 2" and status("bo") == "WHOLE 2"
  })
}

test "a mailbox may be sent again or grow, but not change or shrink" {
  with_server(() => {
    (one, two) = (in_mbox("Subject: 1\n"), in_mbox("Subject: 2\n"))
    for file in [one, one, one + two] { expect push("ann", file).exit_code == 0 }

    refused = push("ann", each(one, two + one))
    expect refused.exit_code == 1 and refused.stderr.contains("use a new name")
    expect status("ann") == "WHOLE 2"
  })
}

test "the client says what's wrong with its token or its file" {
  with_server(() => {
    arguments = "--server server:8090 push ann absent.mbox"
    desk = host("desk")
    expect desk.run_command(arguments, program: "client").exit_code == 2
    denied = desk.run_command("TOKEN=wrong {arguments}", program: "client")
    expect denied.exit_code == 1 and denied.stderr.contains("doesn't accept this token")
    absent = run_client("push ann absent.mbox")
    expect absent.exit_code == 1 and absent.stderr.contains("absent.mbox")
    expect status("ann") == "ERR missing"
  })
}
