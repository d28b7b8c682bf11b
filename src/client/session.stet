// One connection to the server, and the requests that read or rename a mailbox. Each is made once,
// and fails if it's refused. push_session.stet builds on this.
import error
import net
import settings
import sha256
import tasks
import server/listener
import /share/fingerprint { Fingerprint }
import /share/limits { MailboxName, max_line_size }
import ./refusal { Refusal, fail_if_refused }

const patience = 2m  // how long the server may be silent

// A pull keeps two batches of GETs in flight. The server doesn't read while it waits for us to, so
// they have to fit in the sockets' buffers.
const gets_per_batch = 256
const bytes_per_batch = 32 << 10

pub unique type Session {
  _socket: net.Conn,  // The connection closes when this is dropped.
  connection: listener.Connection,
  pub readonly last_sent: MonotonicTime,
  pub readonly bytes_sent: Int = 0,  // not counting the login
}

// Connects and logs in.
pub fn open(server: settings.Peer, token: settings.Secret) -> Session {
  var session = connect(server)
  session.send_login(token)
  session.read_exactly("OK")
  session
}

pub fn connect(server: settings.Peer) -> Session {
  socket = net.connect(server.host, server.port)
  connection = listener.wrap_outgoing(socket.id(), patience)
  Session { _socket: socket, connection, last_sent: Clock.monotonic() }
}

// ## Requests

pub fn Session.send_login(edit self, token: settings.Secret) {
  @connection.send("LOGIN {token.expose()}\n")
}

pub fn Session.rename(edit self, from: MailboxName, to: MailboxName) {
  @ask_for_ok("RENAME {from} {to}")
}

// The server doesn't know the size of a version that has mail from before there were versions.
pub data Version { number: Int, is_whole: Bool, count: Int, size: Int?, series: Int }

pub fn Session.versions(edit self, mailbox: MailboxName) -> List<Version> {
  @send("VERSIONS {mailbox}")
  @read_versions()
}

// Returns them oldest first. A mailbox has at least one.
pub fn Session.read_versions(edit self) -> List<Version> {
  var versions = List<Version>()
  for _ in 0..count_after("VERSIONS ", @read_reply()) {
    reply = @read_reply()
    [number, state, count, size, series] = reply.words().list() else fail bad_reply()
    if state is not "WHOLE" | "PARTIAL" { fail bad_reply() }
    versions.push(Version {
      number: number_in(number),
      is_whole: state == "WHOLE",
      count: number_in(count),
      size: if size == "?" { none } else { number_in(size) },
      series: number_in(series),
    })
  }

  if versions.is_empty() { fail Refusal.missing }
  versions
}

pub data Summary { size: Int, name: Fingerprint }

pub fn Session.messages(edit self, mailbox: MailboxName, version: Version) -> List<Summary> {
  messages = @ask_for_summaries("LIST {mailbox} {version.number}")
  if messages.size < version.count { fail bad_reply() }
  messages
}

// Returns the number of an outline for each message that's in any of the mailbox's versions.
pub fn Session.held(edit self, mailbox: MailboxName) -> Map<Fingerprint, u64> {
  messages = @ask_for_summaries("HELD {mailbox}")
  var numbers = Map<Fingerprint, u64>()
  for i, message in messages { numbers[message.name] = u64(i + 1) }

  numbers
}

fn Session.ask_for_summaries(edit self, line: Str) -> List<Summary> {
  @send(line)
  var summaries = List<Summary>()
  for _ in 0..count_after("MESSAGES ", @read_reply()) {
    reply = @read_reply()
    [size, name] = reply.words().list() else fail bad_reply()
    summaries.push(Summary {
      size: number_in(size),
      name: fingerprint.parse(name) else fail bad_reply(),
    })
  }

  summaries
}

// Passes on the bytes of messages `first` to `last` as they arrive. They can only be trusted if
// this then succeeds.
pub fn Session.pull<E>(
  edit self,
  mailbox: MailboxName,
  version: Version,
  first: Int,
  last: Int,
  write: fn([u8]) fails E | error.Error | listener.EndReason,
) {
  // Its series may go on past it.
  if last > version.count { fail Refusal.missing }
  longest = "GET {mailbox} {last} {version.series}\n"
  batch = min(gets_per_batch, bytes_per_batch / longest.size)
  var next = first
  for number in first..=last {
    while next <= min(number + batch, last) {
      count = min(batch, last + 1 - next)
      @send(List.filled_by(count, i => "GET {mailbox} {next + i} {version.series}").join("\n"))
      @connection.flush()  // or it would wait until we had read every reply that has arrived
      next += count
    }

    @read_message(number, write)
  }
}

fn Session.read_message<E>(
  edit self,
  number: Int,
  write: fn([u8]) fails E | error.Error | listener.EndReason,
) {
  reply = @read_reply()
  ["MESSAGE", size, name] = reply.words().list() else fail bad_reply()
  var left = number_in(size)
  var hash = sha256.Sha256.new()
  while left > 0 {
    bytes = @connection.read_some(min(left, limits.max_piece_size))
    hash.add(bytes)
    write(bytes)
    left -= bytes.size
  }

  if fingerprint.parse(name) != hash.digest() {
    fail error.other("message {number} arrived damaged")
  }
}

// ## Lines

pub fn Session.ask_for_ok(edit self, line: Str, payload: [u8] = []) {
  @send(line, payload)
  @read_exactly("OK")
}

pub fn Session.send(edit self, line: Str, payload: [u8] = []) {
  request = concat([line, "\n", payload])
  @connection.send(request)
  @bytes_sent += request.size
  @last_sent = Clock.monotonic()
}

pub fn Session.read_reply(edit self) -> Text {
  reply = @connection.read_line(max_line_size).utf8_lossy()
  fail_if_refused(reply)
  reply
}

pub fn Session.read_exactly(edit self, expected: Str) {
  if @read_reply() != expected { fail bad_reply() }
}

// A busy server doesn't wait for the rest of a long request, so sending that can fail before we've
// read why.
pub fn Session.has_unread_busy(self) -> Bool {
  var unread = copy @connection.buffered()
  _ = tasks.limit_waits(100ms, () => Net.read(@connection.socket, edit unread, 64 << 10))
  unread.ends_with("ERR busy\n")
}

pub fn count_after(heading: Str, reply: Str) -> Int {
  number_in(reply.strip_prefix(heading) else fail bad_reply())
}

fn number_in(word: Str) -> Int { word.parse_digits(10) else fail bad_reply() }

pub fn bad_reply() -> error.Error {
  error.other("the server's reply doesn't follow the protocol")
}
