// Handles one connection. A write gets its reply only once it's safely on disk, and a read sees
// only what's on disk.
import backoff
import cores
import error
import net
import runtime
import system
import server/auth_throttle
import server/config
import server/listener
import server/marks
import server/rules
import server/saved_state
import server/slots
import server/store
import /share/fingerprint
import /share/limits { MailboxName, max_line_size }
import /share/outline { Outline }
import ./offers { Verdict, Verified }
import ./protocol { Request }
import ./refusal { Refusal }
import ./state {
  Company, Handle, Mailbox, MailboxId, MessageKey, Number, Piece, Receipt, State, Version, database,
}

// How many times its own size an outline may take in memory, by the time that it's saved.
const outline_growth = 40

// The same for one that's only loaded from the store.
const loading_growth = 10

// How long a request may wait for its turn, which is less than the client waits for a reply.
const turn_timeout = 90s

// How much of a company's mail is reviewed at once, apart from small messages.
const review_share = 64 << 20

// The store gives up on a read after this long, even if nothing else is going on.
const store_read_timeout = 60s

const lines_per_send = 128

pub const options: listener.Options = listener.Options {
  idle_timeout: 5m,
  read_timeout: 60s,
  request_read_timeout: 10m,
  shutdown_timeout: 8s,
  files_per_connection: 0,
  memory_per_connection: 4 * limits.max_piece_size,
}

// The mailbox that a connection first found or made under each name. A push or a pull is many
// requests, and mustn't go on with another mailbox that has taken the name meanwhile. Names with no
// mailbox are left out, since a client could send any number of those, except the one from OPEN.
type Opened = Map<MailboxName, MailboxId>

spec fn may_mean(opened: Opened, name: MailboxName, id: MailboxId) -> Bool {
  (opened.get(name) else id) == id
}

pub fn handle_connection(edit connection: listener.Connection, tokens: config.Tokens, quota: Size) {
  // Each request is made as the company whose token was accepted.
  claim before respond(_, _, caller, _, _) {
    any auth_throttle.verify_token_text(_, _, _) returned :valid(owner) { owner == caller }
  }

  claim never uses saved_state.Store except [respond]

  company = log_in(edit connection, tokens) else return connection.send("ERR denied\n")
  connection.send("OK\n")
  var opened = Opened(), own: MailboxName? = none
  loop {
    connection.mark_idle()  // A shutdown doesn't wait for a connection that is between requests.

    // After a line that isn't a request, there's no telling where the next one begins.
    line = connection.read_line(max_line_size)
    request = protocol.parse(line, own) else return connection.send("ERR syntax\n")
    if request is :open(name) { own = name }
    respond(edit connection, edit opened, company, quota, request) catch e {
      match e {
        Refusal(reason) => connection.send("ERR {reason.name}\n")
        listener.EndReason(reason) => fail reason
        error.Error(failure) => {
          if failure.cause is :no_memory { fail listener.EndReason.full }
          Log.line("the store failed: {failure}")
          return connection.send("ERR down\n")
        }
      }
    }
  }
}

fn log_in(edit connection: listener.Connection, tokens: config.Tokens) -> Company? {
  line = connection.read_line(max_line_size)
  match auth_throttle.verify_token_text(connection.socket, try protocol.parse_login(line), tokens) {
    :valid(company) => company
    :invalid | :try_later => none
  }
}

fn respond(
  edit connection: listener.Connection,
  edit opened: Opened,
  company: Company,
  quota: Size,
  request: Request,
) {
  // The state is only ever asked about the caller's own company.
  claim before State.add_piece(_, owner, piece, _) {
    owner == company and request is :piece(name, _) and piece.name == name
  }

  claim before State.confirm(_, verified, _) { verified.key.company == company }
  claim before State.keep(_, key, _, _, _) { key.company == company }
  claim before State.keep_all(_, key, _, _) { key.company == company }
  claim before State.end_version(_, owner, _, _, _, _) { owner == company }
  claim before State.rename(_, owner, from, to, _) {
    owner == company and request == :rename(from, to)
  }

  claim before State.id_of(_, owner, _) { owner == company }
  claim before State.fail_if_renamed(_, mailbox) { mailbox.company == company }
  claim before State.has_mailbox(_, owner, _) { owner == company }
  claim before State.mailbox(_, owner, _) { owner == company }
  claim before State.version(_, owner, _, _) { owner == company }
  claim before State.message(_, key) { key.company == company }
  claim before State.outline(_, owner, _, _) { owner == company }
  claim before State.restore_part(_, owner, _) { owner == company }
  claim before offers.review(_, key, _) { key.company == company }

  // A write goes to the mailbox that has the request's name at the moment of the change.
  claim before State.confirm(state, verified, _) {
    request is :offer(place, _, _) and verified.key.id == state.stored_id(company, place.mailbox)
  }

  claim before State.keep_all(state, key, _, _) {
    request is :offer(place, _, _) | :keep(place, _)
      and key.id == state.stored_id(company, place.mailbox)
  }

  claim before State.end_version(state, _, id, _, _, _) {
    request is :end(name, _, _) and id == state.stored_id(company, name)
  }

  // A name goes on meaning the mailbox that it first did here, unless this is its rename.
  claim every name, id in old opened {
    opened.get(name) == id or (request is :rename(from, to) and (name == from or name == to))
  }

  claim before send_message(_, key) {
    request is :get(place) and ((old opened).get(place.mailbox) else key.id) == key.id
  }

  claim if succeeds and request is :get(place) { opened.has(place.mailbox) }
  claim if succeeds and request is :open(name) { opened.has(name) }

  // So a write by that name is never saved to any other mailbox.
  claim before State.confirm(_, verified, _) {
    request is :offer(place, _, _) and may_mean(old opened, place.mailbox, verified.key.id)
  }

  claim before State.keep_all(_, key, _, _) {
    request is :offer(place, _, _) | :keep(place, _) and may_mean(old opened, place.mailbox, key.id)
  }

  claim before State.end_version(_, _, id, _, _, _) {
    request is :end(name, _, _) and may_mean(old opened, name, id)
  }

  // An offer is answered for the place that it named, and the outline that followed.
  claim before answer_offer(mailbox, key, offered, _, _) {
    request is :offer(place, _, _)
      and (mailbox.company, mailbox.name) == (company, place.mailbox)
      and key == MessageKey { company, id: mailbox.id, series: place.series, number: place.number }
      and last parse_outline returned offered
  }

  claim before send_message(_, key) {
    request is :get(place) and any open_to_read(_, _, name) returned found {
      name == place.mailbox
        and key
          == MessageKey { company, id: found.0.id, series: place.series, number: place.number }
    }
  }

  // A write gets its reply only after it's done.
  claim before listener.Connection.send(_, reply) {
    match request {
      :piece(_, _) | :end(_, _, _) | :rename(_, _) => saved_state.Database.change returned _
      :keep(_, _) => keep returned _
      :offer(_, _, _) => any answer_offer returned answer { reply == answer }
      :open(_) | :status(_) | :versions(_) | :list(_, _) | :held(_) | :get(_) => true
    }
  }

  match request {
    :open(name) => {
      mailbox = open_to_write(edit opened, company, name)
      opened[name] = mailbox.id
      connection.send("OPENED {mailbox.id}\n")
    }
    :piece(name, size) => {
      piece = Piece(name, connection.read_exact(size))
      database.change(rules.no_caller(), (state, _) => state.add_piece(company, piece, quota))
      connection.send("STORED\n")
    }
    :offer(place, size, count) => {
      deadline = Clock.monotonic() + turn_timeout
      kept = connection.read_exact(count * 8)
      text = connection.read_exact(size)
      mailbox = open_to_write(edit opened, company, place.mailbox)
      keep(edit connection, mailbox, place.series, place.number - count, kept, quota)
      key = mailbox.key(place.series, place.number)
      offered = parse_outline(edit connection, text, key)
      answer = answer_offer(mailbox, key, offered, quota, deadline)
      if answer == "CONFIRMED\n" { opened[mailbox.name] = mailbox.id }
      connection.send(answer)
    }
    :keep(first, count) => {
      kept = connection.read_exact(count * 8)
      mailbox = open_to_write(edit opened, company, first.mailbox)
      keep(edit connection, mailbox, first.series, first.number, kept, quota)
      connection.send("OK\n")
    }
    :end(name, series, count) => {
      mailbox = open_to_write(edit opened, company, name)
      database.change(rules.no_caller(), (state, _) => {
        state.fail_if_renamed(mailbox)
        state.end_version(company, mailbox.id, series, count, quota)
      })

      opened[name] = mailbox.id
      connection.send("OK\n")
    }
    :rename(from, to) => {
      database.change(rules.no_caller(), (state, _) => state.rename(company, from, to, quota))

      // This client knows what the two names stand for now.
      for name in [from, to] { opened.swap_remove(name) }

      connection.send("OK\n")
    }
    :status(name) => {
      (_, found) = open_to_read(edit opened, company, name)

      // Its client would go on to pull the first series, which is out of date.
      if found.newest.series > 1 { fail Refusal.old_client }
      connection.send("{status_of(found.newest)}\n")
    }
    :versions(name) => {
      (mailbox, found) = open_to_read(edit opened, company, name)
      send_versions(edit connection, company, mailbox.id, found)
    }
    :list(name, version) => {
      (mailbox, _) = open_to_read(edit opened, company, name)
      send_version(edit connection, company, mailbox.id, version)
    }
    :held(name) => {
      (mailbox, found) = open_to_read(edit opened, company, name)
      send_held(edit connection, company, mailbox.id, found)
    }
    :get(place) => {
      (mailbox, found) = open_to_read(edit opened, company, place.mailbox)
      download(edit connection, mailbox.key(place.series, place.number), found)
    }
  }
}

// Reads what's saved now. When others have written much since a read began, the store ends it, so
// that it can merge its files. That says nothing against the store, so the read starts again.
fn read_saved<T: Copy + Owned, E: Copy>(
  read: pure fn(State) -> T fails E | error.Error allowing marks.Rows,
) -> T fails E | error.Error | listener.EndReason {
  var retries = backoff.Backoff.new()
  loop {
    began = Clock.monotonic()
    return store.read_state(database.state(), read) catch error.Error(failure) {
      if failure.cause is not :slow or Clock.monotonic() - began >= store_read_timeout {
        fail failure
      }

      if not retries.wait() { fail listener.EndReason.full }
      continue
    }
  }
}

// A push waits for a busy server, so a request that wouldn't fit alone mustn't be told that it's
// busy.
fn reserve(edit connection: listener.Connection, bytes: Int) {
  connection.reserve_memory(bytes) catch reason {
    if reason is not :full or config.has_memory_for_growth(bytes) { fail reason }
    fail error.other("the memory limit leaves no room for a request that needs {bytes >> 20} MB")
  }
}

// There may be no such mailbox yet. It's for the write to check for a rename, in the same change.
fn open_to_write(edit opened: Opened, company: Company, name: MailboxName) -> Handle {
  claim before State.id_of(_, owner, asked) { owner == company and asked == name }
  claim if succeeds { result.company == company and result.name == name }
  claim if (old opened).get(name) is some(first) { succeeds and result.id == first }
  claim every used, id in old opened { opened.get(used) == id }

  if opened.get(name) is some(id) { return Handle { company, name, id } }
  (id, exists) = read_saved(state => {
    current = state.id_of(company, name)
    (current, state.has_mailbox(company, current))
  })

  if exists { opened[name] = id }
  Handle { company, name, id }
}

// The rest of the request reads by the id, so a rename can't change mailboxes partway through it.
fn open_to_read(edit opened: Opened, company: Company, name: MailboxName) -> (Handle, Mailbox) {
  claim before State.id_of(_, owner, asked) { owner == company and asked == name }
  claim if succeeds {
    opened.get(name) == result.0.id and (result.0.company, result.0.name) == (company, name)
  }

  claim if succeeds {
    any State.id_of(_, _, _) returned current { result.0.id == current }
  }

  claim every used, id in old opened { opened.get(used) == id }

  (id, found) = read_saved(state => {
    current = state.id_of(company, name)
    (current, state.mailbox(company, current))
  })

  if opened.get_or_insert(name, id) != id { fail Refusal.renamed }
  (Handle { company, name, id }, found)
}

fn status_of(version: Version) -> Text {
  "{if version.is_whole { "WHOLE" } else { "PARTIAL" }} {version.count}"
}

fn send_versions(
  edit connection: listener.Connection,
  company: Company,
  id: MailboxId,
  found: Mailbox,
) {
  send_list(edit connection, "VERSIONS", found.newest.number, memory: 0, number => {
    version = read_saved(state => state.version(company, id, number))
    "{number} {status_of(version)} {version.size.map(size => "{size}") else "?"} {version.series}"
  })
}

fn send_version(
  edit connection: listener.Connection,
  company: Company,
  id: MailboxId,
  number: Number,
) {
  (version, found) =
    read_saved(state => (state.version(company, id, number), state.mailbox(company, id)))

  send_list(edit connection, "MESSAGES", version.count, memory_for_any(found), at => {
    key = MessageKey { company, id, series: version.series, number: at }
    read_saved(state => summary_of(state.message(key)))
  })
}

fn send_held(
  edit connection: listener.Connection,
  company: Company,
  id: MailboxId,
  found: Mailbox,
) {
  send_list(edit connection, "MESSAGES", found.outlines, memory_for_any(found), number => {
    read_saved(state => summary_of(state.outline(company, id, number)))
  })
}

fn summary_of(message: Outline) -> Text { "{message.size()} {fingerprint.to_hex(message.message)}" }

// Sends a heading with the count, and then the line for each number from 1 to that. `memory` is
// what it may take to work one line out.
fn send_list(
  edit connection: listener.Connection,
  heading: Str,
  count: Int,
  memory: Int,
  line_for: fn(Int) -> Text fails Refusal | error.Error | listener.EndReason,
) {
  connection.send("{heading} {count}\n")
  for done in 0..count by lines_per_send {
    reserve(edit connection, memory)
    var lines = ""
    for number in done + 1..=min(done + lines_per_send, count) { lines.add("{line_for(number)}\n") }

    connection.send(lines)
  }
}

// How much memory it may take to load the message under this key, if the mailbox has one.
fn memory_to_load(key: MessageKey, found: Mailbox) -> Int {
  is_new = (key.series, key.number) > (found.newest.series, found.newest.count)
  if is_new { 0 } else { memory_for_any(found) }
}

fn memory_for_any(mailbox: Mailbox) -> Int { mailbox.largest_outline * loading_growth }

// Confirms the outlines with these numbers as the messages from `first` on, in one change.
fn keep(
  edit connection: listener.Connection,
  mailbox: Handle,
  series: Number,
  first: Number,
  kept: [u8],
  quota: Size,
) {
  claim before State.keep_all(state, key, _, _) {
    key == mailbox.key(series, first) and state.stored_id(mailbox.company, mailbox.name) == key.id
  }

  claim before State.id_of(_, owner, _) { owner == mailbox.company }
  claim before State.fail_if_renamed(_, checked) { checked == mailbox }
  claim before State.keep(_, key, _, _, _) { key.company == mailbox.company }
  claim if succeeds and not kept.is_empty() { saved_state.Database.change returned _ }

  if kept.is_empty() { return }
  (company, id) = (mailbox.company, mailbox.id)
  outlines = protocol.parse_kept(kept) else fail Refusal.missing

  // They're measured first, since every other change would wait while this one loaded them.
  found = read_saved(state => state.mailbox(company, id))
  reserve(edit connection, memory_for_any(found))
  measured = outlines.map(number => {
    read_saved(state => (number, state.outline(company, id, number).size()))
  })

  database.change(rules.no_caller(), (state, _) => {
    state.fail_if_renamed(mailbox)
    state.keep_all(mailbox.key(series, first), measured, quota)
  })
}

// Also reserves the memory for the offer's review, which loads any message that has its key.
fn parse_outline(edit connection: listener.Connection, text: [u8], key: MessageKey) -> Outline {
  to_load = read_saved(
    state => memory_to_load(key, state.mailbox(key.company, key.id))
  ) catch Refusal(_) {
    0
  }

  reserve(edit connection, max(text.size * outline_growth, to_load))

  // The largest take a tenth of a second to parse, which other connections shouldn't wait for.
  parsed = cores.compute(() => outline.parse(text) else fail Refusal.outline)
  parsed else fail listener.EndReason.full
}

fn answer_offer(
  mailbox: Handle,
  key: MessageKey,
  offered: Outline,
  quota: Size,
  deadline: MonotonicTime,
) -> Text {
  // A confirmation follows either finding this message already saved under this number, or a save
  // that succeeded and left it there.
  claim if succeeds and result == "CONFIRMED\n" {
    was_found = any offers.review(found_in, _, _) returned :already_confirmed {
      found_in.stored_message(key)?.message == offered.message
    }

    was_saved = any saved_state.Database<State>.change<Receipt>(_, _) returned receipt {
      receipt.key == key and receipt.message == offered.message
    }

    was_found or was_saved
  }

  claim before State.confirm(state, verified, _) {
    verified.key == key and state.stored_id(mailbox.company, mailbox.name) == mailbox.id
  }

  claim before State.id_of(_, owner, _) { owner == mailbox.company }
  claim before State.fail_if_renamed(_, checked) { checked == mailbox }

  verdict = in_turn(key.company, offered.size(), deadline, () => read_saved(state => {
    state.fail_if_renamed(mailbox)
    offers.review(state, key, offered)
  }))

  match verdict {
    :needs(names) => {
      lines = names.map(name => "{fingerprint.to_hex(name)}\n")
      return "NEED {names.size}\n" + lines.join("")
    }
    :complete(verified) => {
      prove verified.key == key
      save(mailbox, verified, quota)
    }
    :already_confirmed => {}
  }

  "CONFIRMED\n"
}

fn save(mailbox: Handle, verified: Verified, quota: Size) {
  claim if succeeds {
    any saved_state.Database<State>.change<Receipt>(_, _) returned receipt {
      receipt.key == verified.key and receipt.message == verified.outline.message
    }
  }

  claim before State.confirm(state, saved, _) {
    saved.key == verified.key and state.stored_id(mailbox.company, mailbox.name) == mailbox.id
  }

  claim before State.id_of(_, owner, _) { owner == mailbox.company }
  claim before State.fail_if_renamed(_, checked) { checked == mailbox }

  _ = database.change(rules.no_caller(), (state, _) => {
    state.fail_if_renamed(mailbox)
    state.confirm(verified, quota)
  })
}

// A review reads all of its message from one state. If many large ones shared the core, each would
// take so long that the store ended it, so they take turns.
fn in_turn<T, E>(
  company: Company,
  size: Int,
  deadline: MonotonicTime,
  review: fn() -> T fails E | listener.EndReason,
) -> T {
  if size <= limits.max_piece_size { return review() }
  timeout = deadline - Clock.monotonic()
  slots.run_when_free_by_size("reviews:{company}", size, review_share, timeout, review)
    else fail listener.EndReason.full
}

// A download keeps its outline for as long as the client takes, which a reservation doesn't cover.
// So a company's downloads of large outlines also take turns at a third of the memory.
fn download(edit connection: listener.Connection, key: MessageKey, found: Mailbox) {
  needed = memory_to_load(key, found)
  if needed <= limits.max_piece_size { return send_message(edit connection, key) }
  connection.flush()
  share = (runtime.read(:memory_limit) else system.no_limit) / 3
  slots.run_when_free_by_size(key.company, needed, share, turn_timeout, () => {
    reserve(edit connection, needed)
    send_message(edit connection, key)
  }) else fail listener.EndReason.full
}

// Restores one part at a time, so only the outline stays in memory. Once the bytes have begun, a
// failure can only close the connection, since a reply would pass for mail.
fn send_message(edit connection: listener.Connection, key: MessageKey) {
  // After the header, it sends each part of the message under this key, once and in order.
  claim before listener.Connection.send(_, bytes) {
    sent = listener.Connection.send.calls.size
    any State.message(_, asked) returned saved {
      asked == key
        and (sent == 0
          or (saved.parts.get(sent - 1) is some(part) and fingerprint.names(part.written, bytes)))
    }
  }

  claim if succeeds {
    any State.message(_, _) returned saved {
      listener.Connection.send.calls.size == saved.parts.size + 1
    }
  }

  message = read_saved(state => state.message(key))
  connection.send("MESSAGE {summary_of(message)}\n")
  for done, part in message.parts {
    invariant listener.Connection.send.calls.size == done + 1

    bytes = read_saved(state => state.restore_part(key.company, part)) catch e {
      Log.line("the store failed: {e}")
      fail listener.EndReason.aborted
    }

    prove if bytes is some(text) { fingerprint.names(part.written, text) }

    // By `State.confirm` and `stays_restorable`, this only panics if the store has lost a row.
    connection.send(bytes else panic("a confirmed message's parts can be restored"))
  }
}

// The listener calls this whenever a connection ends, unless handle_connection returned normally.
pub fn send_goodbye(socket: net.Conn, reason: listener.EndReason) {
  match reason {
    :full => _ = Net.write(socket, "ERR busy\n")
    :too_long => _ = Net.write(socket, "ERR syntax\n")
    :draining | :idle | :stopped(_) | :closed | :aborted => {}
  }
}
