// The words that the whole package shares.

// An item is known only by its traits. A trait that's listed twice counts once.
pub type Traits = List<Text>

pub type WindowSize = Size where it >= 1

// At most `at_most` of any `in_any` items in a row may have the trait called `name`.
pub data Limit { name: Text, at_most: Size, in_any: WindowSize }
