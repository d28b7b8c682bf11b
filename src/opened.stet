// What a connection remembers from one request to the next, which is the mailbox that each name
// means. A push or a pull is many requests, and mustn't go on with another mailbox that has taken
// its name meanwhile.
import /share/limits { MailboxName }
import ./capacity { read_saved }
import ./refusal { Refusal }
import ./state { Company, Handle, Mailbox, MailboxId, State }

// `ids` has the mailbox that the connection first found or made under each name. Names with no
// mailbox are left out, since a client could send any number of those, except for `own`.
pub type Opened {
  pub readonly ids: Map<MailboxName, MailboxId> = Map(),
  pub readonly own: MailboxName? = none,  // the name that was given to OPEN
}

pub fn Opened.new() -> Opened { Opened {} }

pub spec fn Opened.may_mean(self, name: MailboxName, id: MailboxId) -> Bool {
  (@ids.get(name) else id) == id
}

// Keeps to what the name leads to, even if that has no mailbox yet.
pub fn Opened.open(edit self, company: Company, name: MailboxName) -> MailboxId {
  mailbox = @to_write(company, name)
  @remember(mailbox)
  @own = name
  mailbox.id
}

// There may be no such mailbox yet. It's for the write to check for a rename, in the same change.
pub fn Opened.to_write(edit self, company: Company, name: MailboxName) -> Handle {
  claim before State.id_of(_, owner, asked) { owner == company and asked == name }
  claim if succeeds { result.company == company and result.name == name }
  claim if (old @ids).get(name) is some(first) { succeeds and result.id == first }
  claim every used, id in old @ids { @ids.get(used) == id }

  if @ids.get(name) is some(id) { return Handle { company, name, id } }
  (id, exists) = read_saved(state => {
    current = state.id_of(company, name)
    (current, state.has_mailbox(company, current))
  })

  if exists { @ids[name] = id }
  Handle { company, name, id }
}

// A mailbox that a read has found, and its row at that moment.
pub data Found { handle: Handle, mailbox: Mailbox }

// The rest of the request reads by the id, so a rename can't change mailboxes partway through it.
pub fn Opened.to_read(edit self, company: Company, name: MailboxName) -> Found {
  claim before State.id_of(_, owner, asked) { owner == company and asked == name }
  claim if succeeds {
    @ids.get(name) == result.handle.id
      and (result.handle.company, result.handle.name) == (company, name)
  }

  claim if succeeds {
    any State.id_of(_, _, _) returned current { result.handle.id == current }
  }

  claim every used, id in old @ids { @ids.get(used) == id }

  (id, mailbox) = read_saved(state => {
    current = state.id_of(company, name)
    (current, state.mailbox(company, current))
  })

  if @ids.get_or_insert(name, id) != id { fail Refusal.renamed }
  Found { handle: Handle { company, name, id }, mailbox }
}

// Call this after a write that may have made the mailbox.
pub fn Opened.remember(edit self, mailbox: Handle) { @ids[mailbox.name] = mailbox.id }

// Call this after the connection's own rename, since its client knows what the names mean now.
pub fn Opened.forget(edit self, from: MailboxName, to: MailboxName) {
  for name in [from, to] { @ids.swap_remove(name) }
}
