// A range of keys. It's all that a folder is, so it still means the same once the folder is gone.

// This sorts after every key.
pub const no_end = "~"

// The keys from `start` up to `end`, which is left out.
pub data Range { start: Text, end: Text }

pub const everything = Range { start: "", end: no_end }

pub fn Range.has(self, key: Str) -> Bool { @start <= key < @end }

pub fn Range.covers(self, other: Range) -> Bool { @start <= other.start and other.end <= @end }

// Returns what's left of the range from `start` on.
pub fn Range.from(self, start: Str) -> Range { Range { start, end: @end } }

// Returns what's left of the range before `end`.
pub fn Range.before(self, end: Str) -> Range {
  Range { start: @start, end: if end < @end { end } else { @end } }
}

// Returns the pieces between the cuts, which are in order and inside the range.
pub fn Range.pieces(self, cuts: [Text]) -> List<Range> {
  List.filled_by(cuts.size + 1, at => Range {
    start: if at == 0 { @start } else { cuts[at - 1] },
    end: if at == cuts.size { @end } else { cuts[at] },
  })
}
