// Handles one connection. A write gets its reply only once it's safely on disk, and a read sees
// only what's on disk.
import cores
import error
import net
import runtime
import system
import server/auth_throttle
import server/config
import server/listener
import server/rules
import server/saved_state
import server/slots
import server/store
import /share/fingerprint
import /share/limits { max_line_size }
import /share/outline { Outline }
import ./offers { Verdict }
import ./protocol { Place, Request }
import ./refusal { Refusal }
import ./state {
  Company, Mailbox, MailboxId, MessageKey, Number, Piece, Receipt, State, Version, database,
}

// How many times its own size an outline may take in memory, by the time that it's saved.
const outline_growth = 40

// The same for one that's only loaded from the store.
const loading_growth = 10

// How long a download may wait for its turn, which is less than the client waits for a reply.
const turn_timeout = 90s

const lines_per_send = 128

pub const options: listener.Options = listener.Options {
  idle_timeout: 5m,
  read_timeout: 60s,
  request_read_timeout: 10m,
  shutdown_timeout: 8s,
  files_per_connection: 0,
  memory_per_connection: 4 * limits.max_piece_size,
}

pub fn handle_connection(edit connection: listener.Connection, tokens: config.Tokens, quota: Size) {
  // Each request is made as the company whose token was accepted.
  claim before respond(_, caller, _, _) {
    any auth_throttle.verify_token_text(_, _, _) returned :valid(owner) { owner == caller }
  }

  claim never uses saved_state.Store except [respond]

  company = log_in(edit connection, tokens) else return connection.send("ERR denied\n")
  connection.send("OK\n")
  loop {
    connection.mark_idle()  // A shutdown doesn't wait for a connection that is between requests.

    // After a line that isn't a request, there's no telling where the next one begins.
    line = connection.read_line(max_line_size)
    request = protocol.parse(line) else return connection.send("ERR syntax\n")
    respond(edit connection, company, quota, request) catch e {
      match e {
        Refusal(reason) => connection.send("ERR {reason.name}\n")
        listener.EndReason(reason) => fail reason
        error.Error(failure) => {
          Log.line("the store failed: {failure}")
          return connection.send("ERR down\n")
        }
      }
    }
  }
}

fn log_in(edit connection: listener.Connection, tokens: config.Tokens) -> Company? {
  line = connection.read_line(max_line_size)
  match auth_throttle.verify_token_text(connection.socket, try protocol.parse_login(line), tokens) {
    :valid(company) => company
    :invalid | :try_later => none
  }
}

fn respond(edit connection: listener.Connection, company: Company, quota: Size, request: Request) {
  // The state is only ever asked about the caller's own company.
  claim before State.add_piece(_, owner, piece, _) {
    owner == company and request is :piece(name, _) and piece.name == name
  }

  claim before State.confirm(_, verified, _) { verified.key.0 == company }
  claim before State.keep(_, key, _, _, _) { key.0 == company }
  claim before State.keep_all(_, key, _, _) { key.0 == company }
  claim before State.end_version(_, owner, _, _, _, _) { owner == company }
  claim before State.mailbox(_, owner, _) { owner == company }
  claim before State.version(_, owner, _, _) { owner == company }
  claim before State.message(_, key) { key.0 == company }
  claim before State.outline(_, owner, _, _) { owner == company }
  claim before State.restore_part(_, owner, _) { owner == company }
  claim before offers.review(_, key, _) { key.0 == company }

  // An offer is answered for the place that it named, and the outline that followed.
  claim before answer_offer(key, offered, _) {
    request is :offer(place, _, _)
      and key == (company, MailboxId(place.mailbox), place.series, place.number)
      and last parse_outline returned offered
  }

  claim before send_message(_, key) {
    request is :get(place)
      and key == (company, MailboxId(place.mailbox), place.series, place.number)
  }

  // A write gets its reply only after it's done.
  claim before listener.Connection.send(_, reply) {
    match request {
      :piece(_, _) | :end(_, _, _) => saved_state.Database.change returned _
      :keep(_, _) => keep returned _
      :offer(_, _, _) => any answer_offer returned answer { reply == answer }
      :status(_) | :versions(_) | :list(_, _) | :held(_) | :get(_) => true
    }
  }

  match request {
    :piece(name, size) => {
      piece = Piece(name, connection.read_exact(size))
      database.change(rules.no_caller(), (state, _) => state.add_piece(company, piece, quota))
      connection.send("STORED\n")
    }
    :offer(place, size, count) => {
      kept = connection.read_exact(count * 8)
      text = connection.read_exact(size)
      first = Place { ..place, number: place.number - count }
      keep(edit connection, first.key(company), kept, quota)
      key = place.key(company)
      offered = parse_outline(edit connection, text, key)
      connection.send(answer_offer(key, offered, quota))
    }
    :keep(first, count) => {
      kept = connection.read_exact(count * 8)
      keep(edit connection, first.key(company), kept, quota)
      connection.send("OK\n")
    }
    :end(mailbox, series, count) => {
      database.change(
        rules.no_caller(),
        (state, _) => state.end_version(company, MailboxId(mailbox), series, count, quota),
      )
      connection.send("OK\n")
    }
    :status(mailbox) => {
      newest = store.read_state(
        database.state(),
        state => state.mailbox(company, MailboxId(mailbox)),
      ).newest

      // Its client would go on to pull the first series, which is out of date.
      if newest.series > 1 { fail Refusal.old_client }
      connection.send("{status_of(newest)}\n")
    }
    :versions(mailbox) => send_versions(edit connection, company, MailboxId(mailbox))
    :list(mailbox, version) => send_version(edit connection, company, MailboxId(mailbox), version)
    :held(mailbox) => send_held(edit connection, company, MailboxId(mailbox))
    :get(place) => download(edit connection, place.key(company))
  }
}

fn status_of(version: Version) -> Text {
  "{if version.is_whole { "WHOLE" } else { "PARTIAL" }} {version.count}"
}

fn send_versions(edit connection: listener.Connection, company: Company, id: MailboxId) {
  newest = store.read_state(database.state(), state => state.mailbox(company, id)).newest
  send_list(edit connection, "VERSIONS", newest.number, memory: 0, number => {
    version = store.read_state(database.state(), state => state.version(company, id, number))
    "{number} {status_of(version)} {version.size.map(size => "{size}") else "?"} {version.series}"
  })
}

fn send_version(
  edit connection: listener.Connection,
  company: Company,
  id: MailboxId,
  number: Number,
) {
  (version, found) = store.read_state(
    database.state(),
    state => (state.version(company, id, number), state.mailbox(company, id)),
  )

  send_list(edit connection, "MESSAGES", version.count, memory_for_any(found), at => {
    key = (company, id, version.series, at)
    store.read_state(database.state(), state => summary_of(state.message(key)))
  })
}

fn send_held(edit connection: listener.Connection, company: Company, id: MailboxId) {
  found = store.read_state(database.state(), state => state.mailbox(company, id))
  send_list(edit connection, "MESSAGES", found.outlines, memory_for_any(found), number => {
    store.read_state(database.state(), state => summary_of(state.outline(company, id, number)))
  })
}

fn summary_of(message: Outline) -> Text { "{message.size()} {fingerprint.to_hex(message.message)}" }

// Sends a heading with the count, and then the line for each number from 1 to that. `memory` is
// what it may take to work one line out.
fn send_list(
  edit connection: listener.Connection,
  heading: Str,
  count: Int,
  memory: Int,
  line_for: fn(Int) -> Text fails Refusal | error.Error,
) {
  connection.send("{heading} {count}\n")
  for done in 0..count by lines_per_send {
    connection.reserve_memory(memory)
    var lines = ""
    for number in done + 1..=min(done + lines_per_send, count) { lines.add("{line_for(number)}\n") }

    connection.send(lines)
  }
}

// How much memory it may take to load the message under this key, if there is one.
fn memory_to_load(key: MessageKey) -> Int {
  (company, id, series, number) = key
  found = store.read_state(database.state(), state => state.mailbox(company, id)) catch Refusal(_) {
    return 0
  }

  is_new = (series, number) > (found.newest.series, found.newest.count)
  if is_new { 0 } else { memory_for_any(found) }
}

fn memory_for_any(mailbox: Mailbox) -> Int { mailbox.largest_outline * loading_growth }

// Confirms the outlines with these numbers as the messages from `first` on, in one change.
fn keep(edit connection: listener.Connection, first: MessageKey, kept: [u8], quota: Size) {
  claim before State.keep_all(_, key, _, _) { key == first }
  claim before State.keep(_, key, _, _, _) { key.0 == first.0 }
  claim if succeeds and not kept.is_empty() { saved_state.Database.change returned _ }

  if kept.is_empty() { return }
  (company, id, _, _) = first
  outlines = protocol.parse_kept(kept) else fail Refusal.missing

  // They're measured first, since every other change would wait while this one loaded them.
  found = store.read_state(database.state(), state => state.mailbox(company, id))
  connection.reserve_memory(memory_for_any(found))
  measured = outlines.map(number => {
    store.read_state(database.state(), state => (number, state.outline(company, id, number).size()))
  })

  database.change(rules.no_caller(), (state, _) => state.keep_all(first, measured, quota))
}

// Also reserves the memory for the offer's review, which loads any message that has its key.
fn parse_outline(edit connection: listener.Connection, text: [u8], key: MessageKey) -> Outline {
  connection.reserve_memory(max(text.size * outline_growth, memory_to_load(key)))

  // The largest take a tenth of a second to parse, which other connections shouldn't wait for.
  parsed = cores.compute(() => outline.parse(text) else fail Refusal.outline)
  parsed else fail listener.EndReason.aborted
}

fn answer_offer(key: MessageKey, offered: Outline, quota: Size) -> Text {
  // A confirmation follows either finding this message already saved under this number, or a save
  // that succeeded and left it there.
  claim if succeeds and result == "CONFIRMED\n" {
    was_found = any offers.review(found_in, _, _) returned :already_confirmed {
      found_in.stored_message(key)?.message == offered.message
    }

    was_saved = any saved_state.Database<State>.change<Receipt>(_, _) returned receipt {
      receipt.key == key and receipt.message == offered.message
    }

    was_found or was_saved
  }

  claim before State.confirm(_, verified, _) { verified.key == key }

  match store.read_state(database.state(), state => offers.review(state, key, offered)) {
    :needs(names) => {
      lines = names.map(name => "{fingerprint.to_hex(name)}\n")
      return "NEED {names.size}\n" + lines.join("")
    }
    :complete(verified) => {
      prove verified.key == key
      _ = database.change(rules.no_caller(), (state, _) => state.confirm(verified, quota))
    }
    :already_confirmed => {}
  }

  "CONFIRMED\n"
}

// A download keeps its outline for as long as the client takes, which a reservation doesn't cover.
// So a company's downloads of large outlines also take turns at a third of the memory.
fn download(edit connection: listener.Connection, key: MessageKey) {
  needed = memory_to_load(key)
  if needed <= limits.max_piece_size { return send_message(edit connection, key) }
  connection.flush()
  share = (runtime.read(:memory_limit) else system.no_limit) / 3
  slots.run_when_free_by_size(key.0, needed, share, turn_timeout, () => {
    connection.reserve_memory(needed)
    send_message(edit connection, key)
  }) else fail listener.EndReason.full
}

// Restores one part at a time, so only the outline stays in memory. Once the bytes have begun, a
// failure can only close the connection, since a reply would pass for mail.
fn send_message(edit connection: listener.Connection, key: MessageKey) {
  // After the header, it sends each part of the message under this key, once and in order.
  claim before listener.Connection.send(_, bytes) {
    sent = listener.Connection.send.calls.size
    any State.message(_, asked) returned saved {
      asked == key
        and (sent == 0
          or (saved.parts.get(sent - 1) is some(part) and fingerprint.names(part.written, bytes)))
    }
  }

  claim if succeeds {
    any State.message(_, _) returned saved {
      listener.Connection.send.calls.size == saved.parts.size + 1
    }
  }

  message = store.read_state(database.state(), state => state.message(key))
  connection.send("MESSAGE {summary_of(message)}\n")
  for done, part in message.parts {
    invariant listener.Connection.send.calls.size == done + 1

    bytes = store.read_state(database.state(), state => state.restore_part(key.0, part)) catch e {
      Log.line("the store failed: {e}")
      fail listener.EndReason.aborted
    }

    prove if bytes is some(text) { fingerprint.names(part.written, text) }

    // By `State.confirm` and `stays_restorable`, this only panics if the store has lost a row.
    connection.send(bytes else panic("a confirmed message's parts can be restored"))
  }
}

// The listener calls this whenever a connection ends, unless handle_connection returned normally.
pub fn send_goodbye(socket: net.Conn, reason: listener.EndReason) {
  match reason {
    :full => _ = Net.write(socket, "ERR busy\n")
    :too_long => _ = Net.write(socket, "ERR syntax\n")
    :draining | :idle | :stopped(_) | :closed | :aborted => {}
  }
}
