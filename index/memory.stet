// The allowances by which the caches estimate their memory.

// For a record and its lists' headers.
pub const record_bytes = 160

// For an entry in a set, or a small record in a list.
pub const entry_bytes = 24
