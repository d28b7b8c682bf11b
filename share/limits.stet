// The sizes that the server and its clients agree on. The spec gives none, so they're generous.

pub const max_line_size = 1_024
pub const max_piece_size = 1 << 20
pub const max_message_size = 256 << 20
pub const max_outline_size = 8 << 20
pub const max_parts = 32_768
pub const max_kept = 4_096  // how many held messages one request may keep

pub type PieceSize = Int where 1 <= it <= max_piece_size
pub type OutlineSize = Int where 1 <= it <= max_outline_size
pub type KeptCount = Int where 0 <= it <= max_kept

// A mailbox's name is one word of a request.
pub type MailboxName = Text
  where 1 <= it.size <= 255 and it.bytes.all(byte => byte > ' '),
    "has to be 1 to 255 bytes, with no spaces"
