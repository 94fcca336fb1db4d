// The part of the plane that the large map and the small ones show, in kilometers.

pub const left = 10.0
pub const top = 5.0
pub const width = 730.0
pub const height = 660.0

pub const right = left + width
pub const bottom = top + height

pub const view_box: Text = "{left} {top} {width} {height}"
