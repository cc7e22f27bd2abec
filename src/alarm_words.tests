// What the tests expect each alarm to say. It's spelled out here, and not taken from
// src/alarms.stet, so that a slip there shows.
pub const above_band: Str = "the furnace is above its band"
pub const soak_overdue: Str = "the soak has not finished in time"
pub const not_counting: Str = "conditions are bad, and no time is being counted"
pub const not_unloaded: Str = "unloading is not confirmed, so the furnace is being kept on"
pub const left_as_it_is: Str = "the rig may be hot or under load, and has been left as it is"
pub const has_overheated: Str = "the furnace has overheated"
pub const heated_again: Str = "the furnace was off or turned down, and is being heated again"
