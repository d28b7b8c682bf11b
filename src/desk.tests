// Runs the real client for a test, on a simulated machine of its own.
import server/scenarios { CommandResult, host }
import ./setup { token }

pub fn run_client(arguments: Str, as_token: Str = token) -> CommandResult {
  host("desk").run_command("TOKEN={as_token} --server server:8090 {arguments}", program: "client")
}

pub fn push(mailbox: Str, file: [u8], options: Str = "") -> CommandResult {
  host("desk").write_file("{mailbox}.mbox", file)
  run_client("push {mailbox} {mailbox}.mbox {options}")
}

// Returns none if the client fails, and then it mustn't have made the file.
pub fn pull(mailbox: Str, options: Str = "") -> List<u8>? {
  name = "restored-{Random.below(1 << 40)}"
  pulled = run_client("pull {mailbox} --out {name} {options}")
  file = host("desk").read_file_bytes(name)
  expect (pulled.exit_code == 0) == (file is not none)
  file
}

pub fn bytes_sent(pushed: CommandResult) -> Int {
  expect pushed.exit_code == 0
  pushed.stdout.words().get(4)?.replace(",", "").to_int() else panic("no count of bytes")
}

// Returns the line that says what changed.
pub fn change_of(pushed: CommandResult) -> Text {
  expect pushed.exit_code == 0
  [_, line] = pushed.stdout.lines() else panic("a push prints two lines")
  line
}

pub fn versions(mailbox: Str) -> Text { run_client("versions {mailbox}").stdout }

pub fn rename(from: Str, to: Str) {
  renamed = run_client("rename {from} {to}")
  expect renamed.exit_code == 0 and renamed.stdout == "renamed {from} to {to}\n"
}

// Runs a command that has to fail.
pub fn error_of(arguments: Str, as_token: Str = token) -> Text {
  failed = run_client(arguments, as_token)
  expect failed.exit_code == 1 and failed.stdout == ""
  failed.stderr
}
