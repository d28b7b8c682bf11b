// The sizes that the server and its clients agree on. The spec gives none, so they're generous.

pub const max_line_size = 1_024
pub const max_piece_size = 1 << 20

pub type PieceSize = Int where 1 <= it <= max_piece_size
