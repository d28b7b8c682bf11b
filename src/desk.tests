// Runs the real client against the real server for a test, on two simulated machines.
import server/scenarios { CommandResult, host }
import ./main as server
import ./client/main as client

pub const token = "acme-0123456789abcdef"
pub const rival_token = "rival-0123456789abcdef"

pub fn with_server(scenario: fn()) {
  settings: [Str] = [
    "TOKENS=acme:{token},rival:{rival_token}",
    "--listen",
    "0.0.0.0:8090",
    "--data",
    "data",
  ]
  scenarios.run(server.main, settings: settings, other_programs: _ => client.main(), scenario)
}

pub fn run_client(arguments: Str, as_token: Str = token) -> CommandResult {
  host("desk").run_command("TOKEN={as_token} --server server:8090 {arguments}", program: "client")
}

pub fn push(mailbox: Str, file: [u8], options: Str = "") -> CommandResult {
  host("desk").write_file("{mailbox}.mbox", file)
  run_client("push {mailbox} {mailbox}.mbox {options}")
}

// Returns none if the client fails, and then it mustn't have made the file.
pub fn pull(mailbox: Str, options: Str = "") -> List<u8>? {
  name = "restored-{Random.below(1 << 40)}"
  pulled = run_client("pull {mailbox} --out {name} {options}")
  file = host("desk").read_file_bytes(name)
  expect (pulled.exit_code == 0) == (file is not none)
  file
}

pub fn bytes_sent(pushed: CommandResult) -> Int {
  expect pushed.exit_code == 0
  pushed.stdout.words().get(4)?.replace(",", "").to_int() else panic("no count of bytes")
}
