// A courtier's measurements. Painting them and aiming a press at them both go by these.

// The triangle of their robe and head, as it is in the giant.
pub const courtier_width = 60.0
pub const courtier_height = 50.0

// One who's standing has a narrower robe, with legs below it and a hat above.
pub const robe_share = 0.86
pub const robe_width = robe_share * courtier_width
pub const leg_length = 7.0

// The hat sits this far above the hem, and none is taller or wider than this.
pub const crown_height = courtier_height - 8.0
pub const hat_height = 19.0
pub const hat_radius = 11.0

// How far the eyes are from the hem, for one who's standing and for one in the giant.
pub const standing_eye_height = 29.0
pub const stacked_eye_height = 0.3 * courtier_height

pub const face_radius = 14.0
