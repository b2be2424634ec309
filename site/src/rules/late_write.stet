// What the browser has no room for is stored later, unless another tab has been there meanwhile.

// `replaces` is what was stored in its place when it was first tried.
pub data LateWrite<T> { value: T, replaces: T? }

// A tab knows of another only by what's stored, so it misses one that stores the same thing again.
pub fn LateWrite.is_overtaken<T: Equal>(self, stored_now: T?) -> Bool { stored_now != @replaces }
