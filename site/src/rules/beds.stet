// A bed is counted as filled if it has a patient on every day of the year.

pub const days_in_year = 365

// The beds that a year's bed days keep filled, to the nearest one. Net bed days may be negative.
pub fn nearest_bed(bed_days: Int) -> Int { (bed_days + days_in_year / 2).floor_div(days_in_year) }

expect [182, 183, 547, 548].map(nearest_bed) == [0, 1, 1, 2]
expect [-182, -183, -547, -548].map(nearest_bed) == [0, -1, -1, -2]
