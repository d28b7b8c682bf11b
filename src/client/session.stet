// The client's side of the protocol.
import backoff
import error
import net
import settings
import sha256
import system
import tasks
import server/listener
import /share/fingerprint { Fingerprint }
import /share/limits { MailboxName, max_line_size }
import ./outliner { Outlined }

const patience = 2m   // how long the server may be silent
const max_quiet = 1m  // how long we may be, which is well within the server's limit

// How many pieces go out before their replies are read. That keeps a slow link busy, and the
// replies are too small to block the server.
const pieces_in_flight = 64

// A pull keeps two batches of GETs in flight. The server doesn't read while it waits for us to, so
// they have to fit in the sockets' buffers.
const gets_per_batch = 256
const bytes_per_batch = 32 << 10

// The longest that a push waits before it tries a busy server again.
const max_pause = 5s

pub unique type Session {
  server: settings.Peer,
  token: settings.Secret,
  own: MailboxName?,     // the mailbox that it's pushing to
  own_id: Text? = none,  // what the server first said that the name leads to
  _socket: net.Conn,     // The connection closes when this is dropped.
  connection: listener.Connection,
  is_logged_in: Bool = false,
  last_sent: MonotonicTime,
  pub readonly bytes_sent: Int = 0,
}

// A push gives its mailbox's name as `own`. The server then refuses that name after any rename
// from or to it, even if it's free now.
pub fn open(server: settings.Peer, token: settings.Secret, own: MailboxName?) -> Session {
  (socket, connection) = connect(server)
  var session = Session {
    server,
    token,
    own,
    _socket: socket,
    connection,
    last_sent: Clock.monotonic(),
  }

  session.patiently(_ => {})
  session
}

fn connect(server: settings.Peer) -> (net.Conn, listener.Connection) {
  socket = net.connect(server.host, server.port)
  connection = listener.wrap_outgoing(socket.id(), patience)
  (socket, connection)
}

fn Session.log_in(edit self) {
  @connection.send("LOGIN {@token.expose()}\n")

  // This doesn't wait for the first reply, which would leave time for a rename.
  if @own is some(mailbox) { @send("OPEN {mailbox}") }
  @read_exactly("OK")
  if @own is not none {
    reply = @read_reply()
    id = reply.strip_prefix("OPENED ") else fail bad_reply()
    if @own_id is some(first) and first != id { fail renamed() }
    @own_id = id
  }

  @is_logged_in = true
}

// A server that's too busy for a request closes the connection. A push then connects again and
// repeats it, for as long as that takes.
fn Session.patiently<T: Owned>(
  edit self,
  request: fn(edit Session) -> T fails error.Error | listener.EndReason,
) -> T {
  var pauses = backoff.Backoff.new(max_attempts: system.no_limit, max_delay: max_pause)
  var has_waited = false
  loop {
    return ({
      if not @is_logged_in { @log_in() }
      request(edit self)
    }) catch failure {
      if @own is none { fail failure }
      is_busy = match failure {
        error.Error(refusal) => refusal.cause is :busy
        listener.EndReason(_) => @has_unread_busy()
      }

      if not is_busy { fail failure }
      if not has_waited {
        Log.line("the server is busy, so this push is waiting to connect")
      }

      has_waited = true
      if not pauses.wait() { fail failure }
      (@_socket, @connection) = connect(@server)
      @is_logged_in = false
      continue
    }
  }
}

// A busy server doesn't wait for the rest of a long request, so sending that can fail before we've
// read why.
fn Session.has_unread_busy(self) -> Bool {
  var unread = copy @connection.buffered()
  _ = tasks.limit_waits(100ms, () => Net.read(@connection.socket, edit unread, 64 << 10))
  unread.ends_with("ERR busy\n")
}

// Call this during long work, or the server will close the connection as idle.
pub fn Session.keep_alive(edit self, mailbox: MailboxName) {
  if Clock.monotonic() - @last_sent > max_quiet { _ = @versions(mailbox) }
}

// Returns once the server has confirmed the message, and the held ones that come just before it.
pub fn Session.push(
  edit self,
  mailbox: MailboxName,
  series: Int,
  number: Int,
  message: [u8],
  kept: [u64],
) {
  outlined = Outlined(message)
  @patiently(session => session.offer(mailbox, series, number, outlined, kept))
}

fn Session.offer(
  edit self,
  mailbox: MailboxName,
  series: Int,
  number: Int,
  outlined: Outlined,
  kept: [u64],
) {
  text = outlined.outline.text()
  var sent = Set<Fingerprint>()
  loop {
    to_keep = if sent.is_empty() { kept } else { [] }
    line = "OFFER {mailbox} {number} {text.size} {series} {to_keep.size}"
    @send(line, concat([bytes_of(to_keep), text]))
    needed = @read_needs() else return
    for batch in needed.chunks(pieces_in_flight) {
      for name in batch {
        // A server that asked again for what it had stored would keep us here forever.
        if not sent.add(name) { fail bad_reply() }
        piece = outlined.piece(name) else fail bad_reply()
        @send("PIECE {fingerprint.to_hex(name)} {piece.size}", piece)
      }

      for _ in batch { @read_exactly("STORED") }
    }
  }
}

// Returns the pieces that the server needs, or none if it confirms the message.
fn Session.read_needs(edit self) -> List<Fingerprint>? {
  reply = @read_reply()
  if reply == "CONFIRMED" { return none }
  count = count_after("NEED ", reply)
  if not 1 <= count <= limits.max_parts { fail bad_reply() }
  var needed = List<Fingerprint>()
  for _ in 0..count {
    needed.push(fingerprint.parse(@read_reply()) else fail bad_reply())
  }

  needed
}

// Has the server confirm held messages, by their outlines' numbers, from message `first` on.
pub fn Session.keep(edit self, mailbox: MailboxName, series: Int, first: Int, kept: [u64]) {
  @ask_for_ok("KEEP {mailbox} {first} {kept.size} {series}", bytes_of(kept))
}

fn bytes_of(kept: [u64]) -> List<u8> {
  var bytes = List<u8>()
  for number in kept { bytes.put_be64(number) }

  bytes
}

// Returns the version that's now whole, and the last whole one before it.
pub fn Session.end_version(
  edit self,
  mailbox: MailboxName,
  series: Int,
  count: Int,
) -> (Version, Version?) {
  @ask_for_ok("END {mailbox} {count} {series}")
  whole = @own_versions(mailbox).filter(version => version.is_whole)
  at = whole.find_where(version => version.series == series and version.count == count)
    else fail bad_reply()
  (whole[at], whole.get(at - 1))
}

pub fn Session.rename(edit self, from: MailboxName, to: MailboxName) {
  @ask_for_ok("RENAME {from} {to}")
}

// The server doesn't know the size of a version that has mail from before there were versions.
pub data Version { number: Int, is_whole: Bool, count: Int, size: Int?, series: Int }

// Returns them oldest first, and none at all if there's no such mailbox.
pub fn Session.versions(edit self, mailbox: MailboxName) -> List<Version> {
  @patiently(session => session.ask_for_versions(mailbox))
}

fn Session.ask_for_versions(edit self, mailbox: MailboxName) -> List<Version> {
  @send(if mailbox == @own { "VERSIONS" } else { "VERSIONS {mailbox}" })
  heading = @read_line()
  var versions = List<Version>()
  if heading == "ERR missing" { return versions }
  for _ in 0..count_after("VERSIONS ", unless_refused(heading)) {
    reply = @read_reply()
    [number, state, count, size, series] = reply.words().list() else fail bad_reply()
    if state is not "WHOLE" | "PARTIAL" { fail bad_reply() }
    versions.push(Version {
      number: number_in(number),
      is_whole: state == "WHOLE",
      count: number_in(count),
      size: if size == "?" { none } else { number_in(size) },
      series: number_in(series),
    })
  }

  versions
}

// The same for a mailbox that this push has found or made, which only a rename takes away.
pub fn Session.own_versions(edit self, mailbox: MailboxName) -> List<Version> {
  versions = @versions(mailbox)
  if versions.is_empty() { fail renamed() }
  versions
}

pub data Summary { size: Int, name: Fingerprint }

pub fn Session.messages(edit self, mailbox: MailboxName, version: Version) -> List<Summary> {
  messages = @patiently(session => session.ask_for_summaries("LIST {mailbox} {version.number}"))
  if messages.size < version.count { fail bad_reply() }
  messages
}

// Returns the number of an outline for each message that's in any of the mailbox's versions.
pub fn Session.held(edit self, mailbox: MailboxName) -> Map<Fingerprint, u64> {
  messages = @patiently(session => session.ask_for_summaries("HELD {mailbox}"))
  var numbers = Map<Fingerprint, u64>()
  for i, message in messages { numbers[message.name] = u64(i + 1) }

  numbers
}

fn Session.ask_for_summaries(edit self, line: Str) -> List<Summary> {
  @send(line)
  var summaries = List<Summary>()
  for _ in 0..count_after("MESSAGES ", @read_reply()) {
    reply = @read_reply()
    [size, name] = reply.words().list() else fail bad_reply()
    summaries.push(Summary {
      size: number_in(size),
      name: fingerprint.parse(name) else fail bad_reply(),
    })
  }

  summaries
}

// Passes on the bytes of messages `first` to `last` as they arrive. They can only be trusted if
// this then succeeds.
pub fn Session.pull<E>(
  edit self,
  mailbox: MailboxName,
  version: Version,
  first: Int,
  last: Int,
  write: fn([u8]) fails E | error.Error | listener.EndReason,
) {
  // Its series may go on past it.
  if last > version.count { fail missing() }
  longest = "GET {mailbox} {last} {version.series}\n"
  batch = min(gets_per_batch, bytes_per_batch / longest.size)
  var next = first
  for number in first..=last {
    while next <= min(number + batch, last) {
      count = min(batch, last + 1 - next)
      @send(List.filled_by(count, i => "GET {mailbox} {next + i} {version.series}").join("\n"))
      @connection.flush()  // or it would wait until we had read every reply that has arrived
      next += count
    }

    @read_message(number, write)
  }
}

fn Session.read_message<E>(
  edit self,
  number: Int,
  write: fn([u8]) fails E | error.Error | listener.EndReason,
) {
  reply = @read_reply()
  ["MESSAGE", size, name] = reply.words().list() else fail bad_reply()
  var left = number_in(size)
  var hash = sha256.Sha256.new()
  while left > 0 {
    bytes = @connection.read_some(min(left, limits.max_piece_size))
    hash.add(bytes)
    write(bytes)
    left -= bytes.size
  }

  if fingerprint.parse(name) != hash.digest() {
    fail error.other("message {number} arrived damaged")
  }
}

fn Session.ask_for_ok(edit self, line: Str, payload: [u8] = []) {
  @patiently(session => {
    session.send(line, payload)
    session.read_exactly("OK")
  })
}

fn Session.send(edit self, line: Str, payload: [u8] = []) {
  request = concat([line, "\n", payload])
  @connection.send(request)
  @bytes_sent += request.size
  @last_sent = Clock.monotonic()
}

fn Session.read_line(edit self) -> Text { @connection.read_line(max_line_size).utf8_lossy() }

fn Session.read_reply(edit self) -> Text {
  reply = @read_line()

  // A push only asks for what it has seen, and only a rename takes that away.
  if reply == "ERR missing" and @own is not none { fail renamed() }
  unless_refused(reply)
}

fn unless_refused(take reply: Text) -> Text {
  if reply == "ERR busy" { fail busy() }
  if reply.strip_prefix("ERR ") is some(reason) { fail error.other(explanation_of(reason)) }
  reply
}

fn Session.read_exactly(edit self, expected: Str) {
  if @read_reply() != expected { fail bad_reply() }
}

fn count_after(heading: Str, reply: Str) -> Int {
  number_in(reply.strip_prefix(heading) else fail bad_reply())
}

fn number_in(word: Str) -> Int { word.parse_digits(10) else fail bad_reply() }

pub fn missing() -> error.Error { error.other(explanation_of("missing")) }

fn renamed() -> error.Error { error.other(explanation_of("renamed")) }

fn busy() -> error.Error {
  error.failed("the server can't do that now, so try again later", :busy, :peer)
}

fn bad_reply() -> error.Error {
  error.other("the server's reply doesn't follow the protocol")
}

fn explanation_of(reason: Str) -> LogLine {
  match reason {
    "denied" => "the server doesn't accept this token"
    "conflict" => "another push changed that mailbox meanwhile, so run this again"
    "missing" => "the server has no such mailbox or message"
    "taken" => "that name is taken"
    "renamed" => "a mailbox was renamed meanwhile, so check the name before you run this again"
    "quota" => "your company has used up its quota"
    "down" => "the server can't do that now, so try again later"
    else => "the server refused: {reason}"
  }
}
