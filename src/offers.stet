// Decides how to answer the offer of a message. The server remembers nothing between offers, so a
// client resumes just by making the same offer again.
import sha256
import /share/fingerprint { Fingerprint }
import /share/outline { Outline }
import ./refusal { Refusal }
import ./state { Company, MessageKey, State }

// An outline that has been restored from the company's stored pieces, and gave its own fingerprint.
// Only `review` makes one, and nothing else can be confirmed.
pub type Verified { pub readonly key: MessageKey, pub readonly outline: Outline }

pub type Verdict = already_confirmed | needs(List<Fingerprint>) | complete(Verified)

pub fn review(state: State, key: MessageKey, offered: Outline) -> Verdict {
  if not state.is_new_message(key, offered.message) { return :already_confirmed }
  (company, _, _) = key
  missing = missing_pieces(state, company, offered)
  if not missing.is_empty() { return :needs(missing) }

  var hash = sha256.Sha256.new()
  for part in offered.parts {
    hash.add(state.restore_part(company, part) else fail Refusal.mismatch)
  }

  if hash.digest() != offered.message { fail Refusal.mismatch }
  :complete(Verified { key, outline: offered })
}

// Lists each piece once, in the message's order.
fn missing_pieces(state: State, company: Company, offered: Outline) -> List<Fingerprint> {
  names = Set.of(offered.parts.map(part => part.piece())).keys()
  names.filter(name => not state.holds(company, name))
}
