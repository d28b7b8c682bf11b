// The stored data, and the rules that every change to it has to follow.
part history

import server/saved_state
import server/store
import /share/fingerprint { Fingerprint }
import /share/limits { MailboxName, PieceSize }
import /share/outline { Outline, Part }
import ./offers { Verified }
import ./refusal { Refusal }

// The owner of a token. Every key begins with one, so companies share nothing.
pub type Company = Text

// Says where a piece's bytes are. They have a table of their own, so that asking what's held
// doesn't read them, and it's in order of arrival, which is far faster to write than fingerprints'
// order.
data Entry { place: Int, size: PieceSize }
data Content { bytes: List<u8> }

// What a mailbox's rows are stored under, within its company. It stays the same through a rename.
pub type MailboxId = distinct Text

// Every name leads to an id of its own, which may have no mailbox yet. That's spelled like the name
// until a rename gives the name one of these rows.
data Redirect { id: MailboxId }

// A mailbox's versions, series and outlines are each numbered from 1, with no gaps, and so are a
// series' messages.
pub type Number = Int where it >= 1

// A series is a list of messages that only grows. A mailbox's versions share one for as long as
// each begins with all of the last, and any other change starts the next.
pub data MessageKey { company: Company, id: MailboxId, series: Number, number: Number }

// A MessageKey as it's stored. The store would take a record for another kind of key, and so every
// table keeps to tuples.
type LinkKey = (Company, MailboxId, Number, Number)

fn MessageKey.for_links(self) -> LinkKey { (@company, @id, @series, @number) }

// A version is its series' first `count` messages, and is whole if its client has said that it ends
// there. `size` is their bytes, or none if some were stored before sizes were added up.
pub data Version { number: Int, series: Int, count: Int, size: Int?, is_whole: Bool }

// Says which of its mailbox's outlines a message has, so that several series can share one.
data Link { outline: Number }

pub data Mailbox {
  newest: Version,
  outlines: Int,          // how many it has
  unlinked: Int,          // how many are from before links. They're the start of series 1.
  largest_outline: Size,  // a size as text, which says how much memory loading one may take
}

// A mailbox from before there were versions is version 1.
pub Mailbox is store.Row {
  version = 2
  fn upgrade(take old: MailboxV1) -> Mailbox {
    Mailbox {
      newest: Version {
        number: 1,
        series: 1,
        count: old.count,
        size: none,
        is_whole: old.is_whole,
      },
      outlines: old.count,
      unlinked: old.count,
      largest_outline: old.largest_outline,
    }
  }
}

data MailboxV1 { count: Int, is_whole: Bool, largest_outline: Size = 0 }
pub MailboxV1 is store.Row

// What a mailbox's first version starts from.
const no_mailbox = Mailbox {
  newest: Version { number: 0, series: 0, count: 0, size: 0, is_whole: true },
  outlines: 0,
  unlinked: 0,
  largest_outline: 0,
}

// What a company's rows count for against its quota. Each counts for its content and this much
// more, so that many tiny ones can't fill the disk.
data Usage { bytes: Int }
const row_overhead = 512

// What a message counts for if it shares an outline, and so is only a link.
const link_cost = 100

// What a rename's two rows count for.
const rename_cost = 1_000

pub type State {
  catalog: store.Table<(Company, Fingerprint), Entry, store.OnDisk> = store.Table(),
  contents: store.Table<Int, Content, store.OnDisk> = store.Table(),
  next_place: Int = 0,
  redirects: store.Table<(Company, MailboxName), Redirect, store.OnDisk> = store.Table(),
  mailboxes: store.Table<(Company, MailboxId), Mailbox, store.OnDisk> = store.Table(),
  earlier_versions: store.Table<(Company, MailboxId, Number), Version, store.OnDisk> =
    store.Table(),
  links: store.Table<LinkKey, Link, store.OnDisk> = store.Table(),
  outlines: store.Table<(Company, MailboxId, Number), Outline, store.OnDisk> = store.Table(),
  usage: store.Table<Company, Usage> = store.Table(),
}

pub State is store.Tables { outlines as "messages" }

pub const database = saved_state.Database<State>.new()

pub State is saved_state.Stored {
  // This runs after every change, and nothing is saved if a rule is broken.
  fn rules(before: State, after: State, edit tx: saved_state.Tx) {
    pieces_are_fixed = after.catalog.all_old_rows(before.catalog, _ => false)
      and after.contents.all_old_rows(before.contents, _ => false)
    kept_pieces = tx.keeps_rule("a stored piece is never changed or removed", pieces_are_fixed)
    proved require kept_pieces

    messages_are_fixed = after.outlines.all_old_rows(before.outlines, _ => false)
      and after.links.all_old_rows(before.links, _ => false)
    kept_messages =
      tx.keeps_rule("a confirmed message is never changed or removed", messages_are_fixed)
    proved require kept_messages

    versions_are_fixed = after.earlier_versions.all_old_rows(before.earlier_versions, _ => false)
      and after.mailboxes.all_changes(before.mailboxes, ((company, id), old_row, _) => {
        was = old_row?.newest else return true
        number = Number.of(was.number) else return true
        not was.is_whole or after.find_version(company, id, number) == was
      })

    tx.guard_rule("a whole version is never changed or removed", versions_are_fixed)

    pieces_come_first = after.outlines.all_changes(before.outlines, ((company, _, _), _, saved) => {
      message = saved else return true
      message.parts.all(part => after.catalog.has((company, part.piece())))
    })

    tx.guard_rule("a message is saved only if its company holds all its pieces", pieces_come_first)

    // These never run. history.stet says what they mean.
    if not tx.skips_proof {
      proved require after.follows(before)
      proved require if before.is_valid() { after.is_valid() }
    }
  }
}

// ## Quotas

fn State.charge_row(edit self, company: Company, size: Size, quota: Size) {
  @charge(company, size + row_overhead, quota)
}

fn State.charge(edit self, company: Company, cost: Int, quota: Size) {
  bytes = (@usage.get(company)?.bytes else 0) + cost
  if bytes > quota { fail Refusal.quota }
  @usage.put(company, Usage { bytes })
}

// ## Pieces

// Bytes with their own fingerprint, so that nothing can be stored under a wrong one.
pub type Piece { pub readonly name: Fingerprint, bytes: List<u8> }
  where 1 <= bytes.size <= limits.max_piece_size
  claim fingerprint.of(@bytes) == @name

pub fn Piece.new(name: Fingerprint, take bytes: List<u8>) -> Piece {
  if fingerprint.of(bytes) != name { fail Refusal.mismatch }
  Piece { name, bytes }
}

// Does nothing if the company already holds the piece.
pub fn State.add_piece(edit self, company: Company, piece: Piece, quota: Size) {
  claim if (old self).is_valid() { @differs_only_for(old self, company) }
  claim identical(@outlines, old @outlines)    // Only `confirm` saves an outline.
  claim identical(@redirects, old @redirects)  // Only `rename` changes a name.
  claim if succeeds { @lists_piece(company, piece.name) }
  claim if succeeds and not (old self).lists_piece(company, piece.name) {
    @stored_piece(company, piece.name) == piece.bytes
  }

  if @holds(company, piece.name) { return }
  @charge_row(company, piece.bytes.size, quota)
  @catalog.insert((company, piece.name), Entry { place: @next_place, size: piece.bytes.size })
  @contents.insert(@next_place, Content { bytes: piece.bytes })
  @next_place += 1
}

pub fn State.holds(self, company: Company, name: Fingerprint) -> Bool {
  claim result == @lists_piece(company, name)

  @catalog.has((company, name))
}

// Returns a part's bytes as they were written, or none if the company's pieces don't give them.
pub fn State.restore_part(self, company: Company, part: Part) -> List<u8>? {
  claim (result is not none) == @restores(company, part)
  claim if result is some(bytes) { bytes == @part_text(company, part) }

  entry = try @catalog.get((company, part.piece()))

  // No encoding is shorter than its content. So a tiny part can't make us read a large piece.
  if entry.size > part.size { return none }
  content = @contents.get(entry.place) else panic("an entry is saved along with its content")
  part.restore(content.bytes)
}

// ## Messages

pub fn State.message(self, key: MessageKey) -> Outline {
  claim match @stored_message(key) {
    some(saved) => succeeds and result == saved
    none => fails Refusal.missing
  }

  @find_message(key) else fail Refusal.missing
}

pub fn State.outline(self, company: Company, id: MailboxId, number: Number) -> Outline {
  @outlines.get((company, id, number)) else fail Refusal.missing
}

fn State.find_message(self, key: MessageKey) -> Outline? {
  number = try @outline_number(key)
  @outlines.get((key.company, key.id, number)) else panic("a link is only made to a saved outline")
}

fn State.outline_number(self, key: MessageKey) -> Number? {
  if key.series == 1 and key.number <= @mailbox_or_empty(key.company, key.id).unlinked {
    return key.number
  }

  @links.get(key.for_links())?.outline
}

// Returns false if this very message is already confirmed, and fails unless it's that or the next.
pub fn State.is_new_message(self, key: MessageKey, message: Fingerprint) -> Bool {
  claim match @stored_message(key) {
    some(saved) if saved.message == message => succeeds and not result
    some(_) => fails Refusal.conflict
    none if @is_next(key) => succeeds and result
    none if @is_overtaken(key) => fails Refusal.conflict
    none => fails Refusal.gap
  }

  if @find_message(key) is some(confirmed) {
    if confirmed.message != message { fail Refusal.conflict }
    return false
  }

  @fail_unless_next(key)
  true
}

fn State.fail_unless_next(self, key: MessageKey) {
  newest = @mailbox_or_empty(key.company, key.id).newest
  if key.series < newest.series { fail Refusal.conflict }
  if newest.open_count(key.series) != key.number - 1 { fail Refusal.gap }
}

// Shows that a change left a message with this fingerprint under this key.
pub type Receipt {
  pub readonly key: MessageKey,
  pub readonly message: Fingerprint,
  saved_in: ProofOnly<State>,
}
  claim @saved_in.stored_message(@key)?.message == @message

pub fn State.confirm(edit self, verified: Verified, quota: Size) -> Receipt {
  claim if (old self).is_valid() { @differs_only_for(old self, verified.key.company) }
  claim identical(@redirects, old @redirects)  // Only `rename` changes a name.
  claim if succeeds {
    result.key == verified.key
      and result.message == verified.outline.message
      and identical(result.saved_in, self)
  }

  // The offered number now has a message with the offered fingerprint. If it had none, that's the
  // outline that was verified.
  claim if succeeds {
    @stored_message(verified.key)?.message == verified.outline.message
  }

  claim if succeeds and (old self).stored_message(verified.key) is none {
    @stored_message(verified.key) == verified.outline
  }

  claim if succeeds and (old self).stored_message(verified.key) is none {
    @stored_mailbox(verified.key.company, verified.key.id).newest.has(verified.key)
  }

  // All that it relies on is stored, however many changes came between the review and this one.
  claim if succeeds and (old self).follows(verified.reviewed) {
    @restores_message(verified.key.company, verified.outline)
  } by {
    // The prover finds this by itself, but it's the reason.
    stays_restorable(verified.reviewed, self, verified.key.company, verified.outline)
  }

  // Only a lack of room stops the mailbox's next message from being saved.
  claim if (old self).is_next(verified.key) { succeeds or fails Refusal.quota }

  // Another client may have taken the number since the review.
  if @is_new_message(verified.key, verified.outline.message) {
    MessageKey { company, id, series, .. } = verified.key
    size = verified.outline.text().size
    @charge_row(company, size, quota)
    var mailbox = @open_version(company, id, series, quota)
    mailbox.outlines += 1
    mailbox.largest_outline = max(size, mailbox.largest_outline)
    @outlines.insert((company, id, mailbox.outlines), verified.outline)
    @append(verified.key, mailbox, mailbox.outlines, verified.outline.size())
  }

  Receipt { key: verified.key, message: verified.outline.message, saved_in: proof_only(self) }
}

// Confirms a message whose outline the mailbox already has, and whose size is `size`. Does nothing
// if this key already has that outline.
pub fn State.keep(edit self, key: MessageKey, outline: Number, size: Int, quota: Size) {
  claim if (old self).is_valid() { @differs_only_for(old self, key.company) }
  claim if succeeds { @follows(old self) }
  claim if succeeds and (old self).is_valid() { @is_valid() }
  claim identical(@outlines, old @outlines)    // Only `confirm` saves an outline.
  claim identical(@redirects, old @redirects)  // Only `rename` changes a name.
  claim if succeeds { @stored_link(key) == outline }
  claim if succeeds and (old self).stored_link(key) is none {
    @stored_mailbox(key.company, key.id).newest.has(key)
  }

  MessageKey { company, id, series, .. } = key
  if outline > @mailbox_or_empty(company, id).outlines { fail Refusal.missing }
  if @outline_number(key) is some(present) {
    if present != outline { fail Refusal.conflict }
    return
  }

  @fail_unless_next(key)
  @charge(company, link_cost, quota)
  mailbox = @open_version(company, id, series, quota)
  @append(key, mailbox, outline, size)
}

// Keeps each of these outlines, which come with their messages' sizes, from `first` on.
pub fn State.keep_all(edit self, first: MessageKey, kept: [(Number, Int)], quota: Size) {
  claim if succeeds and (old self).is_valid() {
    @is_valid() and @differs_only_for(old self, first.company)
  }

  claim if succeeds { @follows(old self) }
  claim if succeeds { @has_kept(first, kept) }
  claim before State.keep(_, key, _, _, _) { key.company == first.company }
  claim identical(@outlines, old @outlines)
    and identical(@catalog, old @catalog)
    and identical(@contents, old @contents)
    and identical(@redirects, old @redirects)

  for i, (outline, size) in kept {
    @keep(MessageKey { ..first, number: first.number + i }, outline, size, quota)
  }
}

// Saves the mailbox, with one of its outlines as its newest version's next message.
fn State.append(edit self, key: MessageKey, take mailbox: Mailbox, outline: Number, size: Int) {
  mailbox.newest.count += 1
  mailbox.newest.size = mailbox.newest.size.map(bytes => bytes + size)
  @links.insert(key.for_links(), Link { outline })
  @mailboxes.put((key.company, key.id), mailbox)
}

// ## Mailboxes

pub fn State.mailbox(self, company: Company, id: MailboxId) -> Mailbox {
  @mailboxes.get((company, id)) else fail Refusal.missing
}

pub fn State.has_mailbox(self, company: Company, id: MailboxId) -> Bool {
  @mailboxes.has((company, id))
}

fn State.mailbox_or_empty(self, company: Company, id: MailboxId) -> Mailbox {
  @mailboxes.get((company, id)) else no_mailbox
}

// ## Names

pub fn State.id_of(self, company: Company, name: MailboxName) -> MailboxId {
  claim result == @stored_id(company, name)

  @redirects.get((company, name))?.id else MailboxId(name)
}

// A name, and the id that it led to when it was looked up.
pub data Handle { company: Company, name: MailboxName, id: MailboxId }

pub fn Handle.key(self, series: Number, number: Number) -> MessageKey {
  MessageKey { company: @company, id: @id, series, number }
}

pub fn State.fail_if_renamed(self, mailbox: Handle) {
  if @id_of(mailbox.company, mailbox.name) != mailbox.id { fail Refusal.renamed }
}

// The two names trade ids. So no mail moves, and the old name is left with one that has no mailbox.
pub fn State.rename(edit self, company: Company, from: MailboxName, to: MailboxName, quota: Size) {
  claim if (old self).is_valid() { @differs_only_for(old self, company) }
  claim if not (old self).is_taken(company, from) {
    fails Refusal.missing
  } else if (old self).is_taken(company, to) {
    fails Refusal.taken
  } else {
    succeeds or fails Refusal.quota
  }

  claim if fails { identical(self, old self) }
  claim if succeeds {
    @stored_id(company, to) == (old self).stored_id(company, from) and not @is_taken(company, from)
  }

  // No mailbox's rows change, and every other one keeps its name.
  claim identical(self, State { ..old self, redirects: @redirects, usage: @usage })
  claim every name: MailboxName {
    if name != from and ((old self).is_taken(company, name) or name != to) {
      @stored_id(company, name) == (old self).stored_id(company, name)
    }
  }

  (id, unused) = (@id_of(company, from), @id_of(company, to))
  if not @has_mailbox(company, id) { fail Refusal.missing }
  if @has_mailbox(company, unused) { fail Refusal.taken }
  @charge(company, rename_cost, quota)
  @redirects.put((company, to), Redirect { id })
  @redirects.put((company, from), Redirect { id: unused })
}

// ## Versions

pub fn State.version(self, company: Company, id: MailboxId, number: Number) -> Version {
  claim match @stored_version(company, id, number) {
    some(saved) => succeeds and result == saved
    none => fails Refusal.missing
  }

  @find_version(company, id, number) else fail Refusal.missing
}

fn State.find_version(self, company: Company, id: MailboxId, number: Number) -> Version? {
  newest = @mailbox_or_empty(company, id).newest
  if number > newest.number { return none }
  if number == newest.number { newest } else { @earlier_versions.get((company, id, number)) }
}

// While this is the newest version, only its series and the next can be added to or ended. Returns
// how many messages such a series has, or none for any other.
fn Version.open_count(self, series: Number) -> Int? {
  if series == @series { @count } else if series - 1 == @series { 0 } else { none }
}

// Returns the mailbox with a partial version of this series as its newest, which is a new version
// unless it already had one. The caller adds to it or ends it, and saves it.
fn State.open_version(
  edit self,
  company: Company,
  id: MailboxId,
  series: Number,
  quota: Size,
) -> Mailbox {
  mailbox = @mailbox_or_empty(company, id)
  last = mailbox.newest
  if series == last.series and not last.is_whole { return mailbox }
  if Number.of(last.number) is some(number) {
    @charge_row(company, 0, quota)
    @earlier_versions.insert((company, id, number), last)
  }

  (count, size) = if series == last.series { (last.count, last.size) } else { (0, some(0)) }
  newest = Version { number: last.number + 1, series, count, size, is_whole: false }
  Mailbox { ..mailbox, newest }
}

// Leaves a whole version of this series as the newest, if the series has just as many messages as
// its client counted.
pub fn State.end_version(
  edit self,
  company: Company,
  id: MailboxId,
  series: Number,
  count: Int,
  quota: Size,
) {
  claim if (old self).is_valid() { @differs_only_for(old self, company) }
  claim identical(@outlines, old @outlines)    // Only `confirm` saves an outline.
  claim identical(@redirects, old @redirects)  // Only `rename` changes a name.
  claim identical(@links, old @links)
  claim if succeeds {
    newest = @stored_mailbox(company, id).newest
    newest.is_whole and newest.series == series and newest.count == count
  }

  last = @mailbox_or_empty(company, id).newest
  if last.open_count(series) != count { fail Refusal.conflict }
  if series == last.series and last.is_whole { return }
  if last.number == 0 { @charge_row(company, 0, quota) }
  var mailbox = @open_version(company, id, series, quota)
  mailbox.newest.is_whole = true
  @mailboxes.put((company, id), mailbox)
}
