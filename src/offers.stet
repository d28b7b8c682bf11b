// Decides how to answer the offer of a message. The server remembers nothing between offers, so a
// client resumes just by making the same offer again.
import sha256
import /share/fingerprint { Fingerprint }
import /share/limits
import /share/outline { Outline }
import ./refusal { Refusal }
import ./ruling { Ruling }
import ./state { Company, MessageKey, State }

// An outline that has been restored from the company's stored pieces, and gave its own fingerprint.
// Only `verify` makes one, and nothing else can be confirmed.
pub type Verified {
  pub readonly key: MessageKey,
  pub readonly outline: Outline,
  pub readonly reviewed: ProofOnly<State>,  // what was stored at the time
}
  claim @reviewed.restores_message(@key.company, @outline)

pub type Verdict = already_confirmed | needs(List<Fingerprint>) | complete(Verified)

pub spec fn Verdict.is_as(self, ruled: Ruling) -> Bool {
  match ruled {
    :already_confirmed => self is :already_confirmed
    :refuses(_) => false
    :asks_for(wanted) =>
      self is :needs(names) and wanted.size <= limits.max_parts and names == without_repeats(wanted)
    :accepts(parts) => self is :complete(verified) and verified.outline.parts == parts
  }
}

pub fn review(state: State, key: MessageKey, offered: Outline) -> Verdict {
  spec ruled = ruling.on_offer(state, key, offered)
  claim if succeeds { result.is_as(ruled) }
  claim if fails reason { ruled == :refuses(reason) }
  claim (succeeds and result is :already_confirmed)
    == (state.stored_message(key)?.message == offered.message)
  claim if succeeds and result is :complete(verified) {
    verified.key == key
      and verified.outline.message == offered.message
      and identical(verified.reviewed, state)
  }

  if not state.is_new_message(key, offered.message) { return :already_confirmed }
  company = key.company

  // A part whose own bytes are held doesn't need its recipe. That's how one that was asked for
  // literally gets through the next time.
  parts = offered.parts.map(part => {
    if state.holds(company, part.written) { part.as_literal() } else { part }
  })

  prove identical(parts, ruling.parts_to_use(state, company, offered.parts))
  missing = parts.map(part => part.piece()).filter(name => not state.holds(company, name))
  prove identical(missing, ruling.missing_pieces(state, company, parts))
  if not missing.is_empty() { return :needs(without_repeats(missing)) }
  verify(state, key, Outline { message: offered.message, parts })
}

// Restores the whole message, as a download would, and asks for the literal bytes of each part that
// its recipe doesn't reproduce.
fn verify(state: State, key: MessageKey, outline: Outline) -> Verdict {
  spec ruled = ruling.on_parts(state, key.company, outline.message, outline.parts)
  claim if succeeds { result.is_as(ruled) }
  claim if fails reason { ruled == :refuses(reason) }
  claim if succeeds and result is :complete(verified) {
    verified.key == key and verified.outline == outline and identical(verified.reviewed, state)
  }

  var hash = sha256.Sha256.new(), irreproducible = List<Fingerprint>()
  for done, part in outline.parts {
    spec failed = ruling.failed_parts(state, key.company, outline.parts[..done])

    invariant irreproducible == failed.map(earlier => earlier.written)
    invariant every earlier in failed { earlier.recipe is not none }
    invariant if irreproducible.is_empty() {
      text = state.text_of(key.company, outline.parts[..done])
      hash.has_input(text)
        and text.size <= done * limits.max_piece_size
        and every earlier in outline.parts[..done] { state.restores(key.company, earlier) }
    }

    match state.restore_part(key.company, part) {
      some(bytes) => {
        spec before = hash
        hash.add(bytes)
        prove if irreproducible.is_empty() {
          hash.has_input(state.text_of(key.company, outline.parts[..done]) + bytes)
        } by {
          hash.add_appends_input(before, state.text_of(key.company, outline.parts[..done]), bytes)
        }
      }
      none if part.recipe is none => fail Refusal.mismatch
      none => irreproducible.push(part.written)
    }
  }

  if not irreproducible.is_empty() { return :needs(without_repeats(irreproducible)) }
  proof hash.digest_matches_spec(state.text_of(key.company, outline.parts))
  if hash.digest() != outline.message { fail Refusal.mismatch }
  :complete(Verified { key, outline, reviewed: proof_only(state) })
}

// Lists each piece once, in the message's order.
pub fn without_repeats(names: [Fingerprint]) -> List<Fingerprint> {
  require names.size <= limits.max_parts
  claim never panics
  claim terminates
  claim every name: Fingerprint { result.has(name) == names.has(name) }

  Set.of(names).keys()
}
