// Says how an offer has to be answered, for proofs. `offers.review` is proved to agree with this.
import /share/fingerprint { Fingerprint }
import /share/outline { Outline, Part }
import ./refusal { Refusal }
import ./state { Company, MessageKey, State }

// `asks_for` may name a piece more than once, and `accepts` has the parts to save.
pub spec type Ruling =
  | already_confirmed
  | refuses(Refusal)
  | asks_for(List<Fingerprint>)
  | accepts(List<Part>)

pub spec fn on_offer(state: State, key: MessageKey, offered: Outline) -> Ruling {
  if state.stored_message(key) is some(saved) {
    return if saved.message == offered.message { :already_confirmed } else { :refuses(:conflict) }
  }

  if state.is_overtaken(key) { return :refuses(:conflict) }
  if not state.is_next(key) { return :refuses(:gap) }
  parts = parts_to_use(state, key.company, offered.parts)
  missing = missing_pieces(state, key.company, parts)
  if missing.size > 0 { return :asks_for(missing) }
  on_parts(state, key.company, offered.message, parts)
}

pub spec fn parts_to_use(state: State, company: Company, parts: [Part]) -> [Part] {
  parts.map(part => if state.lists_piece(company, part.written) { part.as_literal() } else { part })
}

pub spec fn missing_pieces(state: State, company: Company, parts: [Part]) -> [Fingerprint] {
  parts.map(part => part.piece()).filter(name => not state.lists_piece(company, name))
}

// This is for parts whose pieces are all held.
pub spec fn on_parts(
  state: State,
  company: Company,
  message: Fingerprint,
  parts: [Part],
) -> Ruling {
  failed = failed_parts(state, company, parts)
  if any part in failed { part.recipe is none } { return :refuses(:mismatch) }
  if failed.size > 0 { return :asks_for(failed.map(part => part.written)) }
  if not fingerprint.names(message, state.text_of(company, parts)) { return :refuses(:mismatch) }
  :accepts(parts)
}

pub spec fn failed_parts(state: State, company: Company, parts: [Part]) -> [Part] {
  parts.filter(part => not state.restores(company, part))
}

// ## What a sender can count on

// I'm never asked for what the server holds, nor for an attachment that it can already restore.
pub proof fn asks_only_for_what_it_lacks(
  state: State,
  key: MessageKey,
  offered: Outline,
  name: Fingerprint,
) {
  require on_offer(state, key, offered) is :asks_for(wanted) and wanted.has(name)
  claim not state.lists_piece(key.company, name)
  claim any part in offered.parts {
    (name == part.piece() or name == part.written) and not state.restores(key.company, part)
  }
}

// A message isn't accepted while a recipe in it is wrong, unless that part is held literally. And
// once no piece is missing, every such part is asked for, if anything is.
pub proof fn wrong_recipe_is_asked_for_literally(
  state: State,
  key: MessageKey,
  offered: Outline,
  at: Size,
) {
  require at < offered.parts.size and offered.parts[at].recipe is not none
  require not state.restores(key.company, offered.parts[at])
  require not state.lists_piece(key.company, offered.parts[at].written)
  claim on_offer(state, key, offered) is not :accepts(_)
  claim if on_offer(state, key, offered) is :asks_for(wanted) {
    wanted.has(offered.parts[at].written)
      or any part in offered.parts { not state.lists_piece(key.company, part.piece()) }
  }
}

// A mailbox's next message is accepted if the held pieces restore it. The last condition only fails
// if two different texts have one fingerprint.
pub proof fn sound_offer_is_accepted(state: State, key: MessageKey, offered: Outline) {
  require state.is_valid(), state.is_next(key), state.restores_message(key.company, offered)
  require every part in offered.parts {
    if state.stored_piece(key.company, part.written) is some(held) {
      held == state.part_text(key.company, part)
    }
  }

  claim on_offer(state, key, offered) is :accepts(_)

  choice_changes_nothing(state, key.company, offered.parts)
}

proof fn choice_changes_nothing(state: State, company: Company, parts: [Part]) {
  require state.is_valid(), every part in parts { state.restores(company, part) }
  require every part in parts {
    if state.stored_piece(company, part.written) is some(held) {
      held == state.part_text(company, part)
    }
  }

  claim every part in parts_to_use(state, company, parts) { state.restores(company, part) }
  claim state.text_of(company, parts_to_use(state, company, parts)) == state.text_of(company, parts)

  if parts.size > 0 {
    choice_changes_nothing(state, company, parts[..parts.size - 1])
  }
}
