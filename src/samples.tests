// Plans that the tests of several modules use.

// Three stores in two regions, with a correction to the south's sales after 1,000 seconds.
pub const chairs: Str = embed "../examples/chairs.json"
