// Handles one connection. A write gets its reply only once it's safely on disk, and a read sees
// only what's on disk.
import error
import net
import server/auth_throttle
import server/config
import server/listener
import server/rules
import server/saved_state
import /share/limits { MailboxName, max_line_size }
import ./capacity { server_is_busy, turn_timeout }
import ./downloads
import ./lists
import ./offers
import ./opened { Opened }
import ./protocol { Request }
import ./refusal { Refusal }
import ./state { Company, MailboxId, Piece, State, database }
import ./writes

pub const options: listener.Options = listener.Options {
  idle_timeout: 5m,
  read_timeout: 60s,
  request_read_timeout: 10m,
  shutdown_timeout: 8s,
  files_per_connection: 0,
  memory_per_connection: 4 * limits.max_piece_size,
}

pub fn handle_connection(edit connection: listener.Connection, tokens: config.Tokens, quota: Size) {
  // Each request is made as the company whose token was accepted.
  claim before respond(_, _, caller, _, _) {
    any auth_throttle.verify_token_text(_, _, _) returned :valid(owner) { owner == caller }
  }

  claim never uses saved_state.Store except [respond]

  company = log_in(edit connection, tokens) else return connection.send("ERR denied\n")
  connection.send("OK\n")
  var opened = Opened()
  loop {
    connection.mark_idle()  // A shutdown doesn't wait for a connection that is between requests.

    // After a line that isn't a request, there's no telling where the next one begins.
    line = connection.read_line(max_line_size)
    request = protocol.parse(line, opened.own) else return connection.send("ERR syntax\n")
    respond(edit connection, edit opened, company, quota, request) catch e {
      match e {
        Refusal(reason) => connection.send("ERR {reason.name}\n")
        listener.EndReason(reason) => fail reason
        error.Error(failure) => {
          if failure.cause is :no_memory { fail server_is_busy }
          Log.line("the store failed: {failure}")
          return connection.send("ERR down\n")
        }
      }
    }
  }
}

fn log_in(edit connection: listener.Connection, tokens: config.Tokens) -> Company? {
  line = connection.read_line(max_line_size)
  match auth_throttle.verify_token_text(connection.socket, try protocol.parse_login(line), tokens) {
    :valid(company) => company
    :invalid | :try_later => none
  }
}

// The mailbox has this name now, and is the one that the name has meant on this connection.
spec fn is_meant(
  state: State,
  opened: Opened,
  company: Company,
  name: MailboxName,
  id: MailboxId,
) -> Bool {
  id == state.stored_id(company, name) and opened.may_mean(name, id)
}

fn respond(
  edit connection: listener.Connection,
  edit opened: Opened,
  company: Company,
  quota: Size,
  request: Request,
) {
  // Each write is to the caller's own data, and to the piece or the mailbox that the request means
  // at the moment of the change.
  claim before State.add_piece(_, owner, piece, _) {
    owner == company and request is :piece(name, _) and piece.name == name
  }

  claim before State.confirm(state, verified, _) {
    request is :offer(place, _, _)
      and verified.key.company == company
      and is_meant(state, old opened, company, place.mailbox, verified.key.id)
  }

  claim before State.keep_all(state, key, _, _) {
    request is :offer(place, _, _) | :keep(place, _)
      and key.company == company
      and is_meant(state, old opened, company, place.mailbox, key.id)
  }

  claim before State.keep(_, key, _, _, _) { key.company == company }
  claim before State.end_version(state, owner, id, _, _, _) {
    request is :end(name, _, _)
      and owner == company
      and is_meant(state, old opened, company, name, id)
  }

  claim before State.rename(_, owner, from, to, _) {
    owner == company and request == :rename(from, to)
  }

  // Each read is of the caller's own data too.
  claim before State.id_of(_, owner, _) { owner == company }
  claim before State.fail_if_renamed(_, mailbox) { mailbox.company == company }
  claim before State.has_mailbox(_, owner, _) { owner == company }
  claim before State.mailbox(_, owner, _) { owner == company }
  claim before State.version(_, owner, _, _) { owner == company }
  claim before State.message(_, key) { key.company == company }
  claim before State.outline(_, owner, _, _) { owner == company }
  claim before State.restore_part(_, owner, _) { owner == company }
  claim before offers.review(_, key, _) { key.company == company }

  // A name goes on meaning the mailbox that it first did here, unless this is its rename.
  claim every name, id in old opened.ids {
    opened.ids.get(name) == id or (request is :rename(from, to) and (name == from or name == to))
  }

  claim if succeeds and request is :get(place) { opened.ids.has(place.mailbox) }
  claim if succeeds and request is :open(name) { opened.ids.has(name) }

  // An offer is answered for the place that it named, and the outline that followed.
  claim before writes.answer_offer(mailbox, series, number, offered, _, _) {
    request is :offer(place, _, _)
      and (mailbox.company, mailbox.name) == (company, place.mailbox)
      and (series, number) == (place.series, place.number)
      and last writes.parse_outline returned offered
  }

  // A download is from the place that it named, in the mailbox that the name means here.
  claim before downloads.send_message(_, key) {
    request is :get(place)
      and (key.company, key.series, key.number) == (company, place.series, place.number)
      and (old opened).may_mean(place.mailbox, key.id)
      and any Opened.to_read(_, _, name) returned found {
        name == place.mailbox and key.id == found.handle.id
      }
  }

  // A write gets its reply only after it's done.
  claim before listener.Connection.send(_, reply) {
    match request {
      :piece(_, _) | :end(_, _, _) | :rename(_, _) => saved_state.Database.change returned _
      :keep(_, _) => writes.keep returned _
      :offer(_, _, _) => any writes.answer_offer returned answer { reply == answer.text() }
      :open(_) | :status(_) | :versions(_) | :list(_, _) | :held(_) | :get(_) => true
    }
  }

  match request {
    :open(name) => {
      id = opened.open(company, name)
      connection.send("OPENED {id}\n")
    }
    :piece(name, size) => {
      piece = Piece(name, connection.read_exact(size))
      database.change(rules.no_caller(), (state, _) => state.add_piece(company, piece, quota))
      connection.send("STORED\n")
    }
    :offer(place, size, count) => {
      deadline = Clock.monotonic() + turn_timeout
      kept = connection.read_exact(count * 8)
      text = connection.read_exact(size)
      mailbox = opened.to_write(company, place.mailbox)
      writes.keep(edit connection, mailbox, place.series, place.number - count, kept, quota)
      offered = writes.parse_outline(edit connection, text, mailbox.key(place.series, place.number))
      answer = writes.answer_offer(mailbox, place.series, place.number, offered, quota, deadline)
      if answer is :confirmed { opened.remember(mailbox) }
      connection.send(answer.text())
    }
    :keep(first, count) => {
      kept = connection.read_exact(count * 8)
      mailbox = opened.to_write(company, first.mailbox)
      writes.keep(edit connection, mailbox, first.series, first.number, kept, quota)
      connection.send("OK\n")
    }
    :end(name, series, count) => {
      mailbox = opened.to_write(company, name)
      writes.end_version(mailbox, series, count, quota)
      opened.remember(mailbox)
      connection.send("OK\n")
    }
    :rename(from, to) => {
      database.change(rules.no_caller(), (state, _) => state.rename(company, from, to, quota))
      opened.forget(from, to)
      connection.send("OK\n")
    }
    :status(name) => lists.send_status(edit connection, opened.to_read(company, name))
    :versions(name) => lists.send_versions(edit connection, opened.to_read(company, name))
    :list(name, version) =>
      lists.send_version(edit connection, opened.to_read(company, name), version)
    :held(name) => lists.send_held(edit connection, opened.to_read(company, name))
    :get(place) => {
      found = opened.to_read(company, place.mailbox)
      downloads.download(edit connection, found, place.series, place.number)
    }
  }
}

// The listener calls this whenever a connection ends, unless handle_connection returned normally.
pub fn send_goodbye(socket: net.Conn, reason: listener.EndReason) {
  match reason {
    :full => _ = Net.write(socket, "ERR busy\n")  // This is `server_is_busy`.
    :too_long => _ = Net.write(socket, "ERR syntax\n")
    :draining | :idle | :stopped(_) | :closed | :aborted => {}
  }
}
