// How much one change may remove. A slot's files may take hundreds of megabytes, which a single
// change would hold in memory while every other writer waited.

pub const max_bytes = 4 << 20  // The file that reaches this is the batch's last.
pub const max_files = 128
