// Why a request was refused. The reply is `ERR` and the case's name, and nothing was changed.
pub type Refusal =
  | mismatch  // The bytes don't have the fingerprint that the client gave.
