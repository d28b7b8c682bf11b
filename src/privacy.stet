// Proves that a company's replies don't depend on any other company's data. Nothing calls this
// code.
//
// Each write in state.stet claims that it leaves the other companies' shares alone. Here, a read or
// a write is made on two states that agree on the caller's share. It gives the same answer on both,
// and they still agree. So a company gets the replies that it would get with the server to itself.
import /share/fingerprint { Fingerprint }
import /share/limits { MailboxName }
import /share/outline { Outline, Part }
import ./offers { Verified }
import ./refusal { Refusal }
import ./ruling
import ./state { Company, Handle, Mailbox, MailboxId, MessageKey, Number, Piece, State, Version }

// ## Reads

// These are all that `talk.respond` makes. Add a case for each new one.
pub type Read =
  | review(MailboxId, Number, Number, Outline)
  | id(MailboxName)
  | renamed(MailboxName, MailboxId)
  | exists(MailboxId)
  | mailbox(MailboxId)
  | version(MailboxId, Number)
  | message(MailboxId, Number, Number)
  | outline(MailboxId, Number)
  | part(Part)

type Outcome =
  | done
  | refused(Refusal)
  | needs(List<Fingerprint>)
  | verified(Outline)
  | id(MailboxId)
  | exists(Bool)
  | mailbox(Mailbox)
  | version(Version)
  | message(Outline)
  | bytes(List<u8>?)

fn read_of(state: State, company: Company, request: Read) -> Outcome {
  match request {
    :review(id, series, number, offered) => match offers.review(
      state,
      MessageKey { company, id, series, number },
      offered,
    ) {
      :already_confirmed => :done
      :needs(names) => :needs(names)
      :complete(verified) => :verified(verified.outline)
    }
    :id(name) => :id(state.id_of(company, name))
    :renamed(name, id) => {
      state.fail_if_renamed(Handle { company, name, id })
      :done
    }
    :exists(id) => :exists(state.has_mailbox(company, id))
    :mailbox(id) => :mailbox(state.mailbox(company, id))
    :version(id, number) => :version(state.version(company, id, number))
    :message(id, series, number) =>
      :message(state.message(MessageKey { company, id, series, number }))
    :outline(id, number) => :message(state.outline(company, id, number))
    :part(part) => :bytes(state.restore_part(company, part))
  }
}

fn outcome_of(state: State, company: Company, request: Read) -> Outcome {
  read_of(state, company, request) catch reason { :refused(reason) }
}

pub fn a_read_depends_on_no_other_company(
  one: State,
  two: State,
  company: Company,
  request: Read,
) -> Bool fails nothing {
  claim if one.agrees_with(two, company) { result }

  proof if request is :review(id, series, number, offered) and one.agrees_with(two, company) {
    same_ruling(one, two, MessageKey { company, id, series, number }, offered)
  }

  outcome_of(one, company, request) == outcome_of(two, company, request)
}

proof fn same_ruling(one: State, two: State, key: MessageKey, offered: Outline) {
  require one.agrees_with(two, key.company)
  claim ruling.on_offer(one, key, offered) == ruling.on_offer(two, key, offered)

  parts = ruling.parts_to_use(one, key.company, offered.parts)
  same_restoring(one, two, key.company, parts)
}

proof fn same_restoring(one: State, two: State, company: Company, parts: [Part]) {
  require one.agrees_with(two, company)
  claim one.text_of(company, parts) == two.text_of(company, parts)
  claim identical(
    ruling.failed_parts(one, company, parts),
    ruling.failed_parts(two, company, parts),
  )
  claim identical(
    ruling.missing_pieces(one, company, parts),
    ruling.missing_pieces(two, company, parts),
  )

  if parts.size > 0 { same_restoring(one, two, company, parts[..parts.size - 1]) }
}

// ## Writes

spec fn are_alike(one: State, two: State, company: Company) -> Bool {
  one.is_valid() and two.is_valid() and one.agrees_with(two, company)
}

inline fn refusal_of(write: fn() fails Refusal) -> Refusal? {
  write() catch reason { return reason }
  none
}

pub fn storing_depends_on_no_other_company(
  edit one: State,
  edit two: State,
  company: Company,
  piece: Piece,
  quota: Size,
) -> Bool fails nothing {
  claim if are_alike(old one, old two, company) { result and one.agrees_with(two, company) }

  first = refusal_of(() => one.add_piece(company, piece, quota))
  first == refusal_of(() => two.add_piece(company, piece, quota))
}

pub fn confirming_depends_on_no_other_company(
  edit one: State,
  edit two: State,
  verified: Verified,
  quota: Size,
) -> Bool fails nothing {
  claim if are_alike(old one, old two, verified.key.company) {
    result and one.agrees_with(two, verified.key.company)
  }

  first = refusal_of(() => { _ = one.confirm(verified, quota) })
  first == refusal_of(() => { _ = two.confirm(verified, quota) })
}

pub fn keeping_depends_on_no_other_company(
  edit one: State,
  edit two: State,
  key: MessageKey,
  outline: Number,
  size: Int,
  quota: Size,
) -> Bool fails nothing {
  claim if are_alike(old one, old two, key.company) { result and one.agrees_with(two, key.company) }

  first = refusal_of(() => one.keep(key, outline, size, quota))
  first == refusal_of(() => two.keep(key, outline, size, quota))
}

pub fn ending_depends_on_no_other_company(
  edit one: State,
  edit two: State,
  company: Company,
  id: MailboxId,
  series: Number,
  count: Int,
  quota: Size,
) -> Bool fails nothing {
  claim if are_alike(old one, old two, company) { result and one.agrees_with(two, company) }

  first = refusal_of(() => one.end_version(company, id, series, count, quota))
  first == refusal_of(() => two.end_version(company, id, series, count, quota))
}

pub fn renaming_depends_on_no_other_company(
  edit one: State,
  edit two: State,
  company: Company,
  from: MailboxName,
  to: MailboxName,
  quota: Size,
) -> Bool fails nothing {
  claim if are_alike(old one, old two, company) { result and one.agrees_with(two, company) }

  first = refusal_of(() => one.rename(company, from, to, quota))
  first == refusal_of(() => two.rename(company, from, to, quota))
}
