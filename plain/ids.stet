// The small numbers that stand for paths and names inside the index. They never reach the caller,
// and no answer may depend on their order, since that depends on the history of edits.

pub type FileId = distinct u32
pub type Name = distinct u32
