// How long one traveler needs to get from one platform to another.

// Her walking time as a percentage of the staff's, so 150 takes half as long again.
pub type Pace = Int where 50 <= it <= 500
pub type Minutes = Int where 0 <= it <= 1_440
