// Work that may be slow calls a `checkpoint` function every so often. If that fails, so does the
// work, which leaves no partial result to be mistaken for a whole one.

pub fn never_stop() {}
