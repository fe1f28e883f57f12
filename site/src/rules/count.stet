// A whole number that's never negative, such as a number of steps, coins or phrases.
pub type Count = Int where it >= 0
