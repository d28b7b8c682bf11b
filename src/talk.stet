// Handles one connection. A write gets its reply only once it's safely on disk, and a read sees
// only what's on disk.
import error
import net
import server/auth_throttle
import server/config
import server/listener
import server/rules
import server/saved_state
import /share/limits { MailboxName, max_line_size }
import ./capacity { read_saved, server_is_busy, turn_timeout }
import ./downloads
import ./lists
import ./offers
import ./protocol { Request }
import ./refusal { Refusal }
import ./state { Company, Handle, Mailbox, MailboxId, MessageKey, Piece, State, database }
import ./writes

pub const options: listener.Options = listener.Options {
  idle_timeout: 5m,
  read_timeout: 60s,
  request_read_timeout: 10m,
  shutdown_timeout: 8s,
  files_per_connection: 0,
  memory_per_connection: 4 * limits.max_piece_size,
}

// The mailbox that a connection first found or made under each name. A push or a pull is many
// requests, and mustn't go on with another mailbox that has taken the name meanwhile. Names with no
// mailbox are left out, since a client could send any number of those, except the one from OPEN.
type Opened = Map<MailboxName, MailboxId>

spec fn may_mean(opened: Opened, name: MailboxName, id: MailboxId) -> Bool {
  (opened.get(name) else id) == id
}

pub fn handle_connection(edit connection: listener.Connection, tokens: config.Tokens, quota: Size) {
  // Each request is made as the company whose token was accepted.
  claim before respond(_, _, caller, _, _) {
    any auth_throttle.verify_token_text(_, _, _) returned :valid(owner) { owner == caller }
  }

  claim never uses saved_state.Store except [respond]

  company = log_in(edit connection, tokens) else return connection.send("ERR denied\n")
  connection.send("OK\n")
  var opened = Opened(), own: MailboxName? = none
  loop {
    connection.mark_idle()  // A shutdown doesn't wait for a connection that is between requests.

    // After a line that isn't a request, there's no telling where the next one begins.
    line = connection.read_line(max_line_size)
    request = protocol.parse(line, own) else return connection.send("ERR syntax\n")
    if request is :open(name) { own = name }
    respond(edit connection, edit opened, company, quota, request) catch e {
      match e {
        Refusal(reason) => connection.send("ERR {reason.name}\n")
        listener.EndReason(reason) => fail reason
        error.Error(failure) => {
          if failure.cause is :no_memory { fail server_is_busy }
          Log.line("the store failed: {failure}")
          return connection.send("ERR down\n")
        }
      }
    }
  }
}

fn log_in(edit connection: listener.Connection, tokens: config.Tokens) -> Company? {
  line = connection.read_line(max_line_size)
  match auth_throttle.verify_token_text(connection.socket, try protocol.parse_login(line), tokens) {
    :valid(company) => company
    :invalid | :try_later => none
  }
}

fn respond(
  edit connection: listener.Connection,
  edit opened: Opened,
  company: Company,
  quota: Size,
  request: Request,
) {
  // The state is only ever asked about the caller's own company.
  claim before State.add_piece(_, owner, piece, _) {
    owner == company and request is :piece(name, _) and piece.name == name
  }

  claim before State.confirm(_, verified, _) { verified.key.company == company }
  claim before State.keep(_, key, _, _, _) { key.company == company }
  claim before State.keep_all(_, key, _, _) { key.company == company }
  claim before State.end_version(_, owner, _, _, _, _) { owner == company }
  claim before State.rename(_, owner, from, to, _) {
    owner == company and request == :rename(from, to)
  }

  claim before State.id_of(_, owner, _) { owner == company }
  claim before State.fail_if_renamed(_, mailbox) { mailbox.company == company }
  claim before State.has_mailbox(_, owner, _) { owner == company }
  claim before State.mailbox(_, owner, _) { owner == company }
  claim before State.version(_, owner, _, _) { owner == company }
  claim before State.message(_, key) { key.company == company }
  claim before State.outline(_, owner, _, _) { owner == company }
  claim before State.restore_part(_, owner, _) { owner == company }
  claim before offers.review(_, key, _) { key.company == company }

  // A write goes to the mailbox that has the request's name at the moment of the change.
  claim before State.confirm(state, verified, _) {
    request is :offer(place, _, _) and verified.key.id == state.stored_id(company, place.mailbox)
  }

  claim before State.keep_all(state, key, _, _) {
    request is :offer(place, _, _) | :keep(place, _)
      and key.id == state.stored_id(company, place.mailbox)
  }

  claim before State.end_version(state, _, id, _, _, _) {
    request is :end(name, _, _) and id == state.stored_id(company, name)
  }

  // A name goes on meaning the mailbox that it first did here, unless this is its rename.
  claim every name, id in old opened {
    opened.get(name) == id or (request is :rename(from, to) and (name == from or name == to))
  }

  claim before downloads.send_message(_, key) {
    request is :get(place) and ((old opened).get(place.mailbox) else key.id) == key.id
  }

  claim if succeeds and request is :get(place) { opened.has(place.mailbox) }
  claim if succeeds and request is :open(name) { opened.has(name) }

  // So a write by that name is never saved to any other mailbox.
  claim before State.confirm(_, verified, _) {
    request is :offer(place, _, _) and may_mean(old opened, place.mailbox, verified.key.id)
  }

  claim before State.keep_all(_, key, _, _) {
    request is :offer(place, _, _) | :keep(place, _) and may_mean(old opened, place.mailbox, key.id)
  }

  claim before State.end_version(_, _, id, _, _, _) {
    request is :end(name, _, _) and may_mean(old opened, name, id)
  }

  // An offer is answered for the place that it named, and the outline that followed.
  claim before writes.answer_offer(mailbox, key, offered, _, _) {
    request is :offer(place, _, _)
      and (mailbox.company, mailbox.name) == (company, place.mailbox)
      and key == MessageKey { company, id: mailbox.id, series: place.series, number: place.number }
      and last writes.parse_outline returned offered
  }

  claim before downloads.send_message(_, key) {
    request is :get(place) and any open_to_read(_, _, name) returned found {
      name == place.mailbox
        and key
          == MessageKey { company, id: found.0.id, series: place.series, number: place.number }
    }
  }

  // A write gets its reply only after it's done.
  claim before listener.Connection.send(_, reply) {
    match request {
      :piece(_, _) | :end(_, _, _) | :rename(_, _) => saved_state.Database.change returned _
      :keep(_, _) => writes.keep returned _
      :offer(_, _, _) => any writes.answer_offer returned answer { reply == answer }
      :open(_) | :status(_) | :versions(_) | :list(_, _) | :held(_) | :get(_) => true
    }
  }

  match request {
    :open(name) => {
      mailbox = open_to_write(edit opened, company, name)
      opened[name] = mailbox.id
      connection.send("OPENED {mailbox.id}\n")
    }
    :piece(name, size) => {
      piece = Piece(name, connection.read_exact(size))
      database.change(rules.no_caller(), (state, _) => state.add_piece(company, piece, quota))
      connection.send("STORED\n")
    }
    :offer(place, size, count) => {
      deadline = Clock.monotonic() + turn_timeout
      kept = connection.read_exact(count * 8)
      text = connection.read_exact(size)
      mailbox = open_to_write(edit opened, company, place.mailbox)
      writes.keep(edit connection, mailbox, place.series, place.number - count, kept, quota)
      key = mailbox.key(place.series, place.number)
      offered = writes.parse_outline(edit connection, text, key)
      answer = writes.answer_offer(mailbox, key, offered, quota, deadline)
      if answer == "CONFIRMED\n" { opened[mailbox.name] = mailbox.id }
      connection.send(answer)
    }
    :keep(first, count) => {
      kept = connection.read_exact(count * 8)
      mailbox = open_to_write(edit opened, company, first.mailbox)
      writes.keep(edit connection, mailbox, first.series, first.number, kept, quota)
      connection.send("OK\n")
    }
    :end(name, series, count) => {
      mailbox = open_to_write(edit opened, company, name)
      database.change(rules.no_caller(), (state, _) => {
        state.fail_if_renamed(mailbox)
        state.end_version(company, mailbox.id, series, count, quota)
      })

      opened[name] = mailbox.id
      connection.send("OK\n")
    }
    :rename(from, to) => {
      database.change(rules.no_caller(), (state, _) => state.rename(company, from, to, quota))

      // This client knows what the two names stand for now.
      for name in [from, to] { opened.swap_remove(name) }

      connection.send("OK\n")
    }
    :status(name) => {
      (_, found) = open_to_read(edit opened, company, name)
      lists.send_status(edit connection, found)
    }
    :versions(name) => {
      (mailbox, found) = open_to_read(edit opened, company, name)
      lists.send_versions(edit connection, company, mailbox.id, found)
    }
    :list(name, version) => {
      (mailbox, _) = open_to_read(edit opened, company, name)
      lists.send_version(edit connection, company, mailbox.id, version)
    }
    :held(name) => {
      (mailbox, found) = open_to_read(edit opened, company, name)
      lists.send_held(edit connection, company, mailbox.id, found)
    }
    :get(place) => {
      (mailbox, found) = open_to_read(edit opened, company, place.mailbox)
      downloads.download(edit connection, mailbox.key(place.series, place.number), found)
    }
  }
}

// There may be no such mailbox yet. It's for the write to check for a rename, in the same change.
fn open_to_write(edit opened: Opened, company: Company, name: MailboxName) -> Handle {
  claim before State.id_of(_, owner, asked) { owner == company and asked == name }
  claim if succeeds { result.company == company and result.name == name }
  claim if (old opened).get(name) is some(first) { succeeds and result.id == first }
  claim every used, id in old opened { opened.get(used) == id }

  if opened.get(name) is some(id) { return Handle { company, name, id } }
  (id, exists) = read_saved(state => {
    current = state.id_of(company, name)
    (current, state.has_mailbox(company, current))
  })

  if exists { opened[name] = id }
  Handle { company, name, id }
}

// The rest of the request reads by the id, so a rename can't change mailboxes partway through it.
fn open_to_read(edit opened: Opened, company: Company, name: MailboxName) -> (Handle, Mailbox) {
  claim before State.id_of(_, owner, asked) { owner == company and asked == name }
  claim if succeeds {
    opened.get(name) == result.0.id and (result.0.company, result.0.name) == (company, name)
  }

  claim if succeeds {
    any State.id_of(_, _, _) returned current { result.0.id == current }
  }

  claim every used, id in old opened { opened.get(used) == id }

  (id, found) = read_saved(state => {
    current = state.id_of(company, name)
    (current, state.mailbox(company, current))
  })

  if opened.get_or_insert(name, id) != id { fail Refusal.renamed }
  (Handle { company, name, id }, found)
}

// The listener calls this whenever a connection ends, unless handle_connection returned normally.
pub fn send_goodbye(socket: net.Conn, reason: listener.EndReason) {
  match reason {
    :full => _ = Net.write(socket, "ERR busy\n")  // This is `server_is_busy`.
    :too_long => _ = Net.write(socket, "ERR syntax\n")
    :draining | :idle | :stopped(_) | :closed | :aborted => {}
  }
}
