// Carries out the requests that write to a mailbox. Each returns only once its change is on disk.
import cores
import server/listener
import server/marks
import server/rules
import server/saved_state
import /share/fingerprint { Fingerprint }
import /share/outline { Outline }
import ./capacity { in_turn, memory_for_any, memory_to_load, read_saved, reserve, server_is_busy }
import ./offers { Verified }
import ./protocol
import ./refusal { Refusal }
import ./state { Handle, MessageKey, Number, Receipt, State, database }

// How many times its own size an outline may take in memory, by the time that it's saved.
const outline_growth = 40

// Every write to a mailbox goes through this, so that no rename can come between its check and it.
fn change_mailbox<T: Copy + Owned>(
  mailbox: Handle,
  write: pure fn(edit State) -> T fails Refusal allowing marks.Rows,
) -> T {
  database.change(rules.no_caller(), (state, _) => {
    state.fail_if_renamed(mailbox)
    write(edit state)
  })
}

pub fn end_version(mailbox: Handle, series: Number, count: Size, quota: Size) {
  Handle { company, id, .. } = mailbox
  change_mailbox(mailbox, state => state.end_version(company, id, series, count, quota))
}

// Confirms the outlines with these numbers as the messages from `first` on, in one change.
pub fn keep(
  edit connection: listener.Connection,
  mailbox: Handle,
  series: Number,
  first: Number,
  kept: [u8],
  quota: Size,
) {
  claim before State.keep_all(state, key, _, _) {
    key == mailbox.key(series, first) and state.stored_id(mailbox.company, mailbox.name) == key.id
  }

  claim before State.id_of(_, owner, _) { owner == mailbox.company }
  claim before State.fail_if_renamed(_, checked) { checked == mailbox }
  claim before State.keep(_, key, _, _, _) { key.company == mailbox.company }
  claim if succeeds and not kept.is_empty() { saved_state.Database.change returned _ }

  if kept.is_empty() { return }
  Handle { company, id, .. } = mailbox
  outlines = protocol.parse_kept(kept) else fail Refusal.missing

  // They're measured first, since every other change would wait while this one loaded them.
  found = read_saved(state => state.mailbox(company, id))
  reserve(edit connection, memory_for_any(found))
  measured = outlines.map(number => {
    read_saved(state => (number, state.outline(company, id, number).size()))
  })

  change_mailbox(mailbox, state => state.keep_all(mailbox.key(series, first), measured, quota))
}

// Also reserves the memory for the offer's review, which loads any message that has its key.
pub fn parse_outline(edit connection: listener.Connection, text: [u8], key: MessageKey) -> Outline {
  MessageKey { company, id, .. } = key
  to_load = read_saved(state => memory_to_load(key, state.mailbox(company, id))) catch Refusal(_) {
    0
  }

  reserve(edit connection, max(text.size * outline_growth, to_load))

  // The largest take a tenth of a second to parse, which other connections shouldn't wait for.
  parsed = cores.compute(() => outline.parse(text) else fail Refusal.outline)
  parsed else fail server_is_busy
}

pub type Answer = confirmed | needs(List<Fingerprint>)

pub fn Answer.text(self) -> Text {
  claim (result == "CONFIRMED\n") == (self is :confirmed)

  match self {
    :confirmed => "CONFIRMED\n"
    :needs(names) => {
      lines = names.map(name => "{fingerprint.to_hex(name)}\n")
      "NEED {names.size}\n" + lines.join("")
    }
  }
}

pub fn answer_offer(
  mailbox: Handle,
  series: Number,
  number: Number,
  offered: Outline,
  quota: Size,
  deadline: MonotonicTime,
) -> Answer {
  spec place = MessageKey { company: mailbox.company, id: mailbox.id, series, number }

  // A confirmation follows either finding this message already saved under this number, or a save
  // that succeeded and left it there.
  claim if succeeds and result is :confirmed {
    was_found = any offers.review(found_in, _, _) returned :already_confirmed {
      found_in.stored_message(place)?.message == offered.message
    }

    was_saved = any saved_state.Database<State>.change<Receipt>(_, _) returned receipt {
      receipt.key == place and receipt.message == offered.message
    }

    was_found or was_saved
  }

  claim before State.confirm(state, verified, _) {
    verified.key == place and state.stored_id(mailbox.company, mailbox.name) == mailbox.id
  }

  claim before State.id_of(_, owner, _) { owner == mailbox.company }
  claim before State.fail_if_renamed(_, checked) { checked == mailbox }

  key = mailbox.key(series, number)
  verdict = in_turn(mailbox.company, offered.size(), deadline, () => read_saved(state => {
    state.fail_if_renamed(mailbox)
    offers.review(state, key, offered)
  }))

  match verdict {
    :needs(names) => return :needs(names)
    :complete(verified) => {
      prove verified.key == key
      save(mailbox, verified, quota)
    }
    :already_confirmed => {}
  }

  :confirmed
}

// This is apart from `answer_offer` only for the proof. With the review in the same function, the
// prover doesn't find that the check for a rename still holds at the save.
fn save(mailbox: Handle, verified: Verified, quota: Size) {
  claim if succeeds {
    any saved_state.Database<State>.change<Receipt>(_, _) returned receipt {
      receipt.key == verified.key and receipt.message == verified.outline.message
    }
  }

  claim before State.confirm(state, saved, _) {
    saved.key == verified.key and state.stored_id(mailbox.company, mailbox.name) == mailbox.id
  }

  claim before State.id_of(_, owner, _) { owner == mailbox.company }
  claim before State.fail_if_renamed(_, checked) { checked == mailbox }

  _ = change_mailbox(mailbox, state => state.confirm(verified, quota))
}
