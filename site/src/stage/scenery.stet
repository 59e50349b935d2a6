// The measurements of the stage that more than one file goes by. Heights run downward.

// This much of the stage always shows. A canvas of another shape shows more around it.
pub const stage_width = 960.0
pub const stage_height = 860.0

// The stairs run from the terrace down to the floor.
pub const terrace_y = 640.0
pub const floor_y = 700.0
