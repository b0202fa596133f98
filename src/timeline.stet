// When things happen in an arrival's scene, in milliseconds from its start.

// The corridor unfolds, the guests inside all move at once, the newcomers follow in order, and
// then the corridor folds up again.
pub const unfolded_time = 1400
pub const moving_time = 2800
pub const moved_time = 4800
pub const seating_time = 5800
pub const last_seating_time = 9000
pub const folding_time = 10_800
pub const length = 12_000

// The guests inside have moved and their cards say so, and the newcomers' formula is about to show.
pub const halfway_time = 5200

pub const seating_duration = 1200
pub const fade_duration = 300
