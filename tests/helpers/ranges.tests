// The ranges that generated numbers are drawn from.

pub type UpTo2 = Int where 0 <= it <= 2
pub type UpTo3 = Int where 0 <= it <= 3
pub type UpTo6 = Int where 0 <= it <= 6
pub type UpTo8 = Int where 0 <= it <= 8
pub type UpTo12 = Int where 0 <= it <= 12
pub type UpTo20 = Int where 0 <= it <= 20
pub type NonNegative = Int where it >= 0

pub type OneTo5 = Int where 1 <= it <= 5
pub type OneTo7 = Int where 1 <= it <= 7
pub type OneTo8 = Int where 1 <= it <= 8
pub type OneTo100 = Int where 1 <= it <= 100
pub type Positive = Int where it >= 1
