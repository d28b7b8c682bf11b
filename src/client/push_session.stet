// A push's side of the conversation, which is about one mailbox and may take several connections.
// It waits for a busy server, and stops if the mailbox is renamed.
import backoff
import error
import settings
import system
import server/listener
import /share/fingerprint { Fingerprint }
import /share/limits { MailboxName }
import ./outliner { Outlined }
import ./refusal { Refusal }
import ./session { Session, Summary, Version, bad_reply, count_after }

// How long we may be silent, which is well within the server's limit.
const max_quiet = 1m

// How many pieces go out before their replies are read. That keeps a slow link busy, and the
// replies are too small to block the server.
const pieces_in_flight = 64

// The longest that we wait before we try a busy server again.
const max_pause = 5s

pub unique type PushSession {
  server: settings.Peer,
  token: settings.Secret,
  mailbox: MailboxName,
  id: Text? = none,  // what the server first said that the name leads to
  link: Session,
  is_logged_in: Bool = false,
  sent_earlier: Int = 0,  // the bytes that were sent on connections before this one
}

// Once this returns, any rename from or to the name stops the push, even if the name is free now.
pub fn open(server: settings.Peer, token: settings.Secret, mailbox: MailboxName) -> PushSession {
  var opened = PushSession { server, token, mailbox, link: session.connect(server) }

  // A busy server can turn a login away too, and `patiently` logs in before its request. This can't
  // be left to the first real one, since a rename while the file is read has to be noticed.
  opened.patiently(_ => {})
  opened
}

pub fn PushSession.bytes_sent(self) -> Int { @sent_earlier + @link.bytes_sent }

// ## Connections

fn PushSession.log_in(edit self) {
  // This doesn't wait for the first reply, which would leave time for a rename.
  @link.send_login(@token)
  @link.send("OPEN {@mailbox}")
  @link.read_exactly("OK")
  reply = @link.read_reply()
  id = reply.strip_prefix("OPENED ") else fail bad_reply()
  if @id is some(first) and first != id { fail Refusal.renamed }
  @id = id
  @is_logged_in = true
}

// A server that's too busy for a request closes the connection. This then connects again and
// repeats it, for as long as that takes, so the request has to be safe to repeat.
//
// A request that may come before there's a mailbox gives `if_missing` as its answer for that. Any
// other asks only for what this push has found or made, which only a rename takes away.
fn PushSession.patiently<T: Copy + Owned>(
  edit self,
  request: fn(edit Session) -> T fails Refusal | error.Error | listener.EndReason,
  if_missing: T? = none,
) -> T {
  var pauses = backoff.Backoff.new(max_attempts: system.no_limit, max_delay: max_pause)
  var has_waited = false
  loop {
    return ({
      if not @is_logged_in { @log_in() }
      request(edit @link)
    }) catch failure {
      is_busy = match failure {
        Refusal(:missing) => return if_missing else fail Refusal.renamed
        Refusal(reason) => reason is :busy
        listener.EndReason(_) => @link.has_unread_busy()
        error.Error(_) => false
      }

      if not is_busy { fail failure }
      if not has_waited {
        Log.line("the server is busy, so this push is waiting to connect")
      }

      has_waited = true
      if not pauses.wait() { fail failure }
      @reconnect()
      continue
    }
  }
}

fn PushSession.reconnect(edit self) {
  @sent_earlier = @bytes_sent()
  @link = session.connect(@server)
  @is_logged_in = false
}

// Call this during long work, or the server will close the connection as idle.
pub fn PushSession.keep_alive(edit self) {
  if Clock.monotonic() - @link.last_sent > max_quiet { _ = @newest_version() }
}

// ## Reads

// Returns none if there's no such mailbox yet.
pub fn PushSession.newest_version(edit self) -> Version? {
  @patiently(ask_for_versions, if_missing: List<Version>()).last()
}

// Call this only once the mailbox has been found or made.
pub fn PushSession.fail_if_renamed(edit self) { _ = @versions() }

fn PushSession.versions(edit self) -> List<Version> { @patiently(ask_for_versions) }

// After an OPEN, this needs no name, which keeps a push with a long one cheap.
fn ask_for_versions(edit link: Session) -> List<Version> {
  link.send("VERSIONS")
  link.read_versions()
}

pub fn PushSession.messages(edit self, version: Version) -> List<Summary> {
  mailbox = @mailbox
  @patiently(link => link.messages(mailbox, version))
}

pub fn PushSession.held(edit self) -> Map<Fingerprint, u64> {
  mailbox = @mailbox
  @patiently(link => link.held(mailbox))
}

// ## Writes

// Returns once the server has confirmed the message, and the held ones that come just before it.
pub fn PushSession.push(edit self, series: Int, number: Int, message: [u8], kept: [u64]) {
  (mailbox, outlined) = (@mailbox, Outlined(message))
  @patiently(link => offer(edit link, mailbox, series, number, outlined, kept))
}

fn offer(
  edit link: Session,
  mailbox: MailboxName,
  series: Int,
  number: Int,
  outlined: Outlined,
  kept: [u64],
) {
  text = outlined.outline.text()
  var sent = Set<Fingerprint>()
  loop {
    to_keep = if sent.is_empty() { kept } else { [] }
    line = "OFFER {mailbox} {number} {text.size} {series} {to_keep.size}"
    link.send(line, concat([bytes_of(to_keep), text]))
    needed = read_needs(edit link) else return
    for batch in needed.chunks(pieces_in_flight) {
      for name in batch {
        // A server that asked again for what it had stored would keep us here forever.
        if not sent.add(name) { fail bad_reply() }
        piece = outlined.piece(name) else fail bad_reply()
        link.send("PIECE {fingerprint.to_hex(name)} {piece.size}", piece)
      }

      for _ in batch { link.read_exactly("STORED") }
    }
  }
}

// Returns the pieces that the server needs, or none if it confirms the message.
fn read_needs(edit link: Session) -> List<Fingerprint>? {
  reply = link.read_reply()
  if reply == "CONFIRMED" { return none }
  count = count_after("NEED ", reply)
  if not 1 <= count <= limits.max_parts { fail bad_reply() }
  var needed = List<Fingerprint>()
  for _ in 0..count {
    needed.push(fingerprint.parse(link.read_reply()) else fail bad_reply())
  }

  needed
}

// Has the server confirm held messages, by their outlines' numbers, from message `first` on.
pub fn PushSession.keep(edit self, series: Int, first: Int, kept: [u64]) {
  line = "KEEP {@mailbox} {first} {kept.size} {series}"
  @patiently(link => link.ask_for_ok(line, bytes_of(kept)))
}

fn bytes_of(kept: [u64]) -> List<u8> {
  var bytes = List<u8>()
  for number in kept { bytes.put_be64(number) }

  bytes
}

// Returns the version that's now whole, and the last whole one before it.
pub fn PushSession.end_version(edit self, series: Int, count: Int) -> (Version, Version?) {
  line = "END {@mailbox} {count} {series}"
  @patiently(link => link.ask_for_ok(line))
  whole = @versions().filter(version => version.is_whole)
  at = whole.find_where(version => version.series == series and version.count == count)
    else fail bad_reply()
  (whole[at], whole.get(at - 1))
}
