// Why a request was refused. The reply is `ERR` and the case's name, and nothing was changed.
pub type Refusal =
  | mismatch  // The bytes don't have the fingerprint that the client gave.
  | outline   // The outline is malformed, or describes more than the limits allow.
  | conflict  // The series has another message under that number or another count, or is overtaken.
  | gap       // The message before that one hasn't been confirmed.
  | missing   // There's no such mailbox, version or message.
  | taken     // The company already has a mailbox with the new name.
  // Another connection has renamed a mailbox from or to this name since this one used it.
  | renamed
  | quota       // The company has no room left.
  | old_client  // STATUS can't describe a mailbox that has done anything but grow.
