// What's true of the stored data at all times, for proofs. `State.rules` has every change keep it.
part of state

// ## Reading the tables in a claim

pub spec fn State.stored_piece(self, company: Company, name: Fingerprint) -> List<u8>? {
  entry = try @catalog.row((company, name))
  @contents.row(entry.place)?.bytes
}

pub spec fn State.lists_piece(self, company: Company, name: Fingerprint) -> Bool {
  @catalog.row((company, name)) is not none
}

pub spec fn State.stored_mailbox(self, company: Company, name: MailboxName) -> Mailbox {
  @mailboxes.row((company, name)) else no_mailbox
}

pub spec fn State.stored_link(self, key: MessageKey) -> Number? {
  if key.2 == 1 and key.3 <= @stored_mailbox(key.0, key.1).unlinked { return key.3 }
  @links.row(key)?.outline
}

pub spec fn State.stored_message(self, key: MessageKey) -> Outline? {
  @outlines.row((key.0, key.1, try @stored_link(key)))
}

pub spec fn State.stored_version(
  self,
  company: Company,
  name: MailboxName,
  number: Number,
) -> Version? {
  newest = @stored_mailbox(company, name).newest
  if number > newest.number { return none }
  if number == newest.number { newest } else { @earlier_versions.row((company, name, number)) }
}

// It would follow the newest version's last message, or begin the next series.
pub spec fn State.is_next(self, key: MessageKey) -> Bool {
  newest = @stored_mailbox(key.0, key.1).newest
  @stored_message(key) is none
    and ((key.2 == newest.series and key.3 == newest.count + 1)
      or (key.2 == newest.series + 1 and key.3 == 1))
}

pub spec fn State.is_overtaken(self, key: MessageKey) -> Bool {
  key.2 < @stored_mailbox(key.0, key.1).newest.series
}

// ## The tables agree

pub spec fn State.is_valid(self) -> Bool { @entries_have_content() and @counts_are_right() }

// Whatever the catalog lists is stored, with that size and fingerprint.
spec fn State.entries_have_content(self) -> Bool {
  every key: (Company, Fingerprint) {
    if @catalog.row(key) is some(entry) {
      @contents.row(entry.place) is some(content)
        and content.bytes.size == entry.size
        and fingerprint.names(key.1, content.bytes)
    }
  }
}

// A client pulls messages 1 to the count, so one that the count left out would be as good as lost.
spec fn State.counts_are_right(self) -> Bool {
  every key: MessageKey {
    newest = @stored_mailbox(key.0, key.1).newest
    if key.2 >= newest.series {
      (@stored_link(key) is not none) == (key.2 == newest.series and key.3 <= newest.count)
    }
  }
}

pub proof fn new_state_is_valid() { claim State {}.is_valid() }

// ## Nothing is lost

// This state has all of an earlier one's pieces and messages, just as they were.
pub spec fn State.follows(self, earlier: State) -> Bool {
  keeps_entries = every key: (Company, Fingerprint) {
    if earlier.catalog.row(key) is some(entry) { @catalog.row(key) == entry }
  }

  keeps_contents = every place: Int {
    if earlier.contents.row(place) is some(content) { @contents.row(place) == content }
  }

  keeps_messages = every key: MessageKey {
    if earlier.stored_message(key) is some(message) { @stored_message(key) == message }
  }

  keeps_entries and keeps_contents and keeps_messages
}

// So what holds across one change holds across any number of them.
pub proof fn follows_is_transitive(first: State, second: State, third: State) {
  require second.follows(first), third.follows(second)
  claim third.follows(first)
}

// ## Restoring

// The company holds a piece that gives this part's bytes.
pub spec fn State.restores(self, company: Company, part: Part) -> Bool {
  @catalog.row((company, part.piece())) is some(entry)
    and entry.size <= part.size
    and @stored_piece(company, part.piece()) is some(piece)
    and part.is_restored_by(piece)
}

pub spec fn State.part_text(self, company: Company, part: Part) -> [u8] {
  piece = @stored_piece(company, part.piece()) else return []
  part.text_from(piece)
}

// The parts' bytes, one after another, which is what a download sends.
pub spec fn State.text_of(self, company: Company, parts: [Part]) -> [u8] {
  last = parts.last() else return []
  @text_of(company, parts[..parts.size - 1]) + @part_text(company, last)
}

// The company's pieces give every part, and the parts add up to the message's fingerprint.
pub spec fn State.restores_message(self, company: Company, message: Outline) -> Bool {
  (every part in message.parts { @restores(company, part) })
    and fingerprint.names(message.message, @text_of(company, message.parts))
}

// A message that could once be restored always can be, and to the same bytes.
pub proof fn stays_restorable(earlier: State, later: State, company: Company, message: Outline) {
  require later.follows(earlier), earlier.restores_message(company, message)
  claim later.restores_message(company, message)
  claim later.text_of(company, message.parts) == earlier.text_of(company, message.parts)
}

// ## One company's share

pub spec fn State.differs_only_for(self, earlier: State, company: Company) -> Bool {
  every other: Company {
    if other != company { @agrees_with(earlier, other) }
  }
}

// The two states hold the same things for this company, whatever they hold for others. Its pieces
// may be at different places, since those count every company's.
pub spec fn State.agrees_with(self, other: State, company: Company) -> Bool {
  same_pieces = every name: Fingerprint {
    @catalog.row((company, name))?.size == other.catalog.row((company, name))?.size
      and @stored_piece(company, name) == other.stored_piece(company, name)
  }

  same_mailboxes = every name: MailboxName {
    @mailboxes.row((company, name)) == other.mailboxes.row((company, name))
  }

  same_versions = every key: (Company, MailboxName, Number) {
    if key.0 == company {
      @earlier_versions.row(key) == other.earlier_versions.row(key)
    }
  }

  same_messages = every key: MessageKey {
    if key.0 == company { @links.row(key) == other.links.row(key) }
  }

  same_outlines = every key: (Company, MailboxName, Number) {
    if key.0 == company { @outlines.row(key) == other.outlines.row(key) }
  }

  same_pieces
    and same_mailboxes
    and same_versions
    and same_messages
    and same_outlines
    and @usage.row(company) == other.usage.row(company)
}
