// Prices. Their range is that of a pump's display.

// In tenths of a cent for a litre, so 1599 is $1.599.
pub type Price = Int where 1 <= it <= 9_999
