// The ways to type a glottal stop, as README.md lists them. They're kept apart from the program's
// own lists, so that a slip in those is found.

// These can't be anything else.
pub const sure_stops: List<Text> = ["ʻ", "ʼ", "ꞌ", "Ꞌ", "`"]

pub const single_quotes: List<Text> = ["'", "‘", "’", "‛", "′", "‾"]
pub const glottal_stops: List<Text> = sure_stops + single_quotes
