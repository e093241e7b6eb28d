// The keys under which listeners' browsers have saved things. They're spelled out apart from
// state/saving.stet, so that a changed key fails the tests.
pub const morning = "one-voice/morning"
pub const crowd = "one-voice/crowd"
pub const placement = "one-voice/placement"
pub const entry_prefix = "one-voice/notebook/"

pub fn entry(id: Str) -> Text { "{entry_prefix}{id}" }
