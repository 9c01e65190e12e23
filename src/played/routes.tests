// Keys that the tests of several subjects type. They're all for shore 1.

// From the hut to R12, where a channel comes near the surface, and back again.
pub const to_the_oven = "llkkkkk"
pub const to_the_hut = "jjjjjhh"

// From the hut to O4, which is hot until the lake comes over it.
pub const to_the_beach: Text = "h" + "k".repeat(13)

// From Monday: she wakes in the hut at 07:00 on Saturday.
pub const to_saturday: Text = "zy".repeat(5)

// From the hut in the morning: she buries a pot that evening, and cuts a good loaf the next day.
pub const bake_overnight: Text = "{to_the_oven}wwwwwwwwwwwbz{to_the_oven}d"

// From the hut on Monday: she probes C15, which holds steady all day, and covers a pot at 09:40.
pub const bury_at_95: Text = "h".repeat(13) + "kkpb"
