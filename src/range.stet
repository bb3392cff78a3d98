// A range of keys. It's all that a folder is, so it still means the same once the folder is gone.

// This sorts after every key.
pub const no_end = "~"

// The keys from `start` up to `end`, which is left out.
pub data Range { start: Text, end: Text }

pub const everything = Range { start: "", end: no_end }

pub fn Range.has(self, key: Str) -> Bool { @start <= key < @end }
