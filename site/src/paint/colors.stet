// The colors of the tags and the mark. In style.css they're --gold, --kelp and --foam.

pub const gold = "#ffd166"
pub const green = "#7fe0b0"
pub const white = "#eaf9ff"

pub fn faint_green(opacity: F64) -> Text { "rgb(127 224 176 / {opacity})" }

pub fn faint_white(opacity: F64) -> Text { "rgb(234 249 255 / {opacity})" }
