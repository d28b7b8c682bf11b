// Decides how to answer the offer of a message. The server remembers nothing between offers, so a
// client resumes just by making the same offer again.
import sha256
import /share/fingerprint { Fingerprint }
import /share/outline { Outline }
import ./refusal { Refusal }
import ./state { Company, MessageKey, State }

// An outline that has been restored from the company's stored pieces, and gave its own fingerprint.
// Only `verify` makes one, and nothing else can be confirmed.
pub type Verified { pub readonly key: MessageKey, pub readonly outline: Outline }

pub type Verdict = already_confirmed | needs(List<Fingerprint>) | complete(Verified)

pub fn review(state: State, key: MessageKey, offered: Outline) -> Verdict {
  if not state.is_new_message(key, offered.message) { return :already_confirmed }
  company = key.0

  // A part whose own bytes are held doesn't need its recipe. That's how one that was asked for
  // literally gets through the next time.
  parts = offered.parts.map(part => {
    if state.holds(company, part.written) { part.as_literal() } else { part }
  })

  missing = parts.map(part => part.piece()).filter(name => not state.holds(company, name))
  if not missing.is_empty() { return needs(missing) }
  verify(state, key, Outline { message: offered.message, parts })
}

// Restores the whole message, as a download would, and asks for the literal bytes of each part that
// its recipe doesn't reproduce.
fn verify(state: State, key: MessageKey, outline: Outline) -> Verdict {
  var hash = sha256.Sha256.new(), irreproducible = List<Fingerprint>()
  for part in outline.parts {
    match state.restore_part(key.0, part) {
      some(bytes) => hash.add(bytes)
      none if part.recipe is none => fail Refusal.mismatch
      none => irreproducible.push(part.written)
    }
  }

  if not irreproducible.is_empty() { return needs(irreproducible) }
  if hash.digest() != outline.message { fail Refusal.mismatch }
  :complete(Verified { key, outline })
}

// Lists each piece once, in the message's order.
fn needs(names: [Fingerprint]) -> Verdict { :needs(Set.of(names).keys()) }
