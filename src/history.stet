// What's true of the stored data at all times, for proofs. `State.rules` has every change keep it.
part of state

// ## Reading the tables in a claim

pub spec fn State.stored_piece(self, company: Company, name: Fingerprint) -> List<u8>? {
  entry = try @catalog.row((company, name))
  @contents.row(entry.place)?.bytes
}

pub spec fn State.lists_piece(self, company: Company, name: Fingerprint) -> Bool {
  @catalog.row((company, name)) is not none
}

pub spec fn State.stored_id(self, company: Company, name: MailboxName) -> MailboxId {
  @redirects.row((company, name))?.id else MailboxId(name)
}

pub spec fn State.is_taken(self, company: Company, name: MailboxName) -> Bool {
  @mailboxes.row((company, @stored_id(company, name))) is not none
}

pub spec fn State.stored_mailbox(self, company: Company, id: MailboxId) -> Mailbox {
  @mailboxes.row((company, id)) else no_mailbox
}

pub spec fn State.stored_link(self, key: MessageKey) -> Number? {
  if key.series == 1 and key.number <= @stored_mailbox(key.company, key.id).unlinked {
    return key.number
  }

  @links.row((key.company, key.id, key.series, key.number))?.outline
}

pub spec fn State.stored_message(self, key: MessageKey) -> Outline? {
  @outlines.row((key.company, key.id, try @stored_link(key)))
}

pub spec fn State.stored_version(
  self,
  company: Company,
  id: MailboxId,
  number: Number,
) -> Version? {
  newest = @stored_mailbox(company, id).newest
  if number > newest.number { return none }
  if number == newest.number { newest } else { @earlier_versions.row((company, id, number)) }
}

// It would follow the newest version's last message, or begin the next series.
pub spec fn State.is_next(self, key: MessageKey) -> Bool {
  newest = @stored_mailbox(key.company, key.id).newest
  @stored_message(key) is none
    and ((key.series == newest.series and key.number == newest.count + 1)
      or (key.series == newest.series + 1 and key.number == 1))
}

// The messages from `first` on have these outlines, in order.
pub spec fn State.has_kept(self, first: MessageKey, kept: [(Number, Int)]) -> Bool {
  every key: MessageKey {
    if (key.company, key.id, key.series) == (first.company, first.id, first.series)
        and kept.get(key.number - first.number) is some((outline, _)) {
      @stored_link(key) == outline
    }
  }
}

pub spec fn State.is_overtaken(self, key: MessageKey) -> Bool {
  key.series < @stored_mailbox(key.company, key.id).newest.series
}

// ## The tables agree

pub spec fn State.is_valid(self) -> Bool {
  @entries_have_content()
    and @links_have_outlines()
    and @counts_are_right()
    and @versions_are_full()
    and @names_are_apart()
}

// No two names lead to one mailbox, or would once it was made.
spec fn State.names_are_apart(self) -> Bool {
  every company: Company, name: MailboxName, other: MailboxName {
    if other != name { @stored_id(company, other) != @stored_id(company, name) }
  }
}

// Whatever the catalog lists is stored, with that size and fingerprint.
spec fn State.entries_have_content(self) -> Bool {
  every company: Company, name: Fingerprint {
    if @catalog.row((company, name)) is some(entry) {
      @contents.row(entry.place) is some(content)
        and content.bytes.size == entry.size
        and fingerprint.names(name, content.bytes)
    }
  }
}

spec fn State.links_have_outlines(self) -> Bool {
  outlines_are_counted = every company: Company, id: MailboxId, outline: Number {
    (@outlines.row((company, id, outline)) is not none)
      == (outline <= @stored_mailbox(company, id).outlines)
  }

  links_are_in_range = every key: MessageKey {
    if @stored_link(key) is some(number) { number <= @stored_mailbox(key.company, key.id).outlines }
  }

  outlines_are_counted and links_are_in_range
}

// A client pulls messages 1 to the count, so one that no version counted would be as good as lost.
spec fn State.counts_are_right(self) -> Bool {
  newest_is_right = every key: MessageKey {
    newest = @stored_mailbox(key.company, key.id).newest
    if key.series >= newest.series { (@stored_link(key) is not none) == newest.has(key) }
  }

  none_is_left_out = every key: MessageKey {
    if @stored_link(key) is not none
        and key.series < @stored_mailbox(key.company, key.id).newest.series {
      any number: Number {
        @earlier_versions.row((key.company, key.id, number)) is some(version) and version.has(key)
      }
    }
  }

  newest_is_right and none_is_left_out
}

// Every version up to the newest is there, and has every message that it counts.
spec fn State.versions_are_full(self) -> Bool {
  numbers_are_right = every key: (Company, MailboxId) {
    if @mailboxes.row(key) is some(found) {
      found.newest.number >= 1
        and found.newest.series >= 1
        and found.newest.count >= 0
        and found.outlines >= 0
    }
  }

  none_is_skipped = every company: Company, id: MailboxId, version: Number {
    (@earlier_versions.row((company, id, version)) is not none)
      == (version < @stored_mailbox(company, id).newest.number)
  }

  have_their_messages = every key: MessageKey {
    every number: Number {
      if @earlier_versions.row((key.company, key.id, number)) is some(version)
          and version.has(key) {
        @stored_link(key) is not none
      }
    }
  }

  numbers_are_right and none_is_skipped and have_their_messages
}

pub spec fn Version.has(self, key: MessageKey) -> Bool {
  key.series == @series and key.number <= @count
}

pub proof fn new_state_is_valid() { claim State {}.is_valid() }

// ## Nothing is lost

// This state has all of an earlier one's pieces, messages and whole versions, just as they were.
// A partial version may have grown or ended, and a mailbox may have another name.
pub spec fn State.follows(self, earlier: State) -> Bool {
  keeps_entries = every key: (Company, Fingerprint) {
    if earlier.catalog.row(key) is some(entry) { @catalog.row(key) == entry }
  }

  keeps_contents = every place: Int {
    if earlier.contents.row(place) is some(content) { @contents.row(place) == content }
  }

  keeps_outlines = every key: (Company, MailboxId, Number) {
    if earlier.outlines.row(key) is some(message) { @outlines.row(key) == message }
  }

  keeps_links = every key: LinkKey {
    if earlier.links.row(key) is some(link) { @links.row(key) == link }
  }

  keeps_versions = every company: Company, id: MailboxId, version: Number {
    if earlier.stored_version(company, id, version) is some(was) {
      @stored_version(company, id, version) is some(now)
        and now.series == was.series
        and now.count >= was.count
        and (now == was
          or (not was.is_whole and version == earlier.stored_mailbox(company, id).newest.number))
    }
  }

  keeps_mailboxes = every company: Company, id: MailboxId {
    (was, now) = (earlier.stored_mailbox(company, id), @stored_mailbox(company, id))
    now.newest.number >= was.newest.number and now.unlinked == was.unlinked
  }

  keeps_a_name = every company: Company, former: MailboxName {
    any name: MailboxName {
      @stored_id(company, name) == earlier.stored_id(company, former)
    }
  }

  keeps_entries
    and keeps_contents
    and keeps_outlines
    and keeps_links
    and keeps_versions
    and keeps_mailboxes
    and keeps_a_name
}

// So what holds across one change holds across any number of them.
pub proof fn follows_is_transitive(first: State, second: State, third: State) {
  require second.follows(first), third.follows(second)
  claim third.follows(first)
}

// A confirmed message keeps its outline.
pub proof fn messages_last(earlier: State, later: State, key: MessageKey) {
  require later.follows(earlier), earlier.stored_message(key) is not none
  claim later.stored_message(key) == earlier.stored_message(key)
}

// Whatever is pushed later, each of a version's messages is there to pull, and is the one that it
// was. A whole version also gains none.
pub proof fn versions_last(earlier: State, later: State, number: Number, key: MessageKey) {
  require earlier.is_valid(), later.follows(earlier)
  require earlier.stored_version(key.company, key.id, number) is some(was) and was.has(key)
  claim later.stored_version(key.company, key.id, number) is some(now) and now.has(key)
  claim later.stored_message(key) is some(message) and earlier.stored_message(key) == message
  claim if earlier.stored_version(key.company, key.id, number) is some(was) and was.is_whole {
    later.stored_version(key.company, key.id, number) == was
  }
}

// ## Restoring

// The company holds a piece that gives this part's bytes.
pub spec fn State.restores(self, company: Company, part: Part) -> Bool {
  @catalog.row((company, part.piece())) is some(entry)
    and entry.size <= part.size
    and @stored_piece(company, part.piece()) is some(piece)
    and part.is_restored_by(piece)
}

pub spec fn State.part_text(self, company: Company, part: Part) -> [u8] {
  piece = @stored_piece(company, part.piece()) else return []
  part.text_from(piece)
}

// The parts' bytes, one after another, which is what a download sends.
pub spec fn State.text_of(self, company: Company, parts: [Part]) -> [u8] {
  last = parts.last() else return []
  @text_of(company, parts[..parts.size - 1]) + @part_text(company, last)
}

// The company's pieces give every part, and the parts add up to the message's fingerprint.
pub spec fn State.restores_message(self, company: Company, message: Outline) -> Bool {
  (every part in message.parts { @restores(company, part) })
    and fingerprint.names(message.message, @text_of(company, message.parts))
}

// A message that could once be restored always can be, and to the same bytes.
pub proof fn stays_restorable(earlier: State, later: State, company: Company, message: Outline) {
  require later.follows(earlier), earlier.restores_message(company, message)
  claim later.restores_message(company, message)
  claim later.text_of(company, message.parts) == earlier.text_of(company, message.parts)
}

// ## One company's share

pub spec fn State.differs_only_for(self, earlier: State, company: Company) -> Bool {
  every other: Company {
    if other != company { @agrees_with(earlier, other) }
  }
}

// The two states hold the same things for this company, whatever they hold for others. Its pieces
// may be at different places, since those count every company's.
pub spec fn State.agrees_with(self, other: State, company: Company) -> Bool {
  same_pieces = every name: Fingerprint {
    @catalog.row((company, name))?.size == other.catalog.row((company, name))?.size
      and @stored_piece(company, name) == other.stored_piece(company, name)
  }

  same_names = every name: MailboxName {
    @stored_id(company, name) == other.stored_id(company, name)
  }

  same_mailboxes = every id: MailboxId {
    @mailboxes.row((company, id)) == other.mailboxes.row((company, id))
  }

  same_versions = every id: MailboxId, version: Number {
    @earlier_versions.row((company, id, version))
      == other.earlier_versions.row((company, id, version))
  }

  same_messages = every id: MailboxId, series: Number, number: Number {
    @links.row((company, id, series, number)) == other.links.row((company, id, series, number))
  }

  same_outlines = every id: MailboxId, outline: Number {
    @outlines.row((company, id, outline)) == other.outlines.row((company, id, outline))
  }

  same_pieces
    and same_names
    and same_mailboxes
    and same_versions
    and same_messages
    and same_outlines
    and @usage.row(company) == other.usage.row(company)
}
