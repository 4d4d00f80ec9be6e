// The largest input that the search's counts and sums have room for.

// The tail and the batch together. A trait's running counts have 32 bits.
pub const max_places = 4_294_967_295

// A limit's crowding is at most the cube of `max_places`, and their total has 128 bits.
pub const max_limits = 1 << 30
