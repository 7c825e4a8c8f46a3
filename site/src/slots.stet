// The keys of all that the page saves in the browser. They're constants and not a table, since Stet
// can then stop a change that would leave someone's saved work behind.
pub const archive = "archive"
pub const rules = "rules"
pub const made_up_stars = "made-up favorites"
pub const own_stars = "favorites"

// spare.stet keeps a copy of each of these through a crash.
pub const all: List<Text> = [archive, rules, made_up_stars, own_stars]
