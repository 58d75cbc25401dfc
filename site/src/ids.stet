// The ids by which one file finds an element that another file draws.

pub const sea = "sea"
pub const puff_button = "puff"
pub const hint_words = "hint-words"
