// The words that the whole package shares.

// An item is known only by its traits. A trait that's listed twice counts once.
pub type Traits = List<Text>

pub type WindowSize = Size where it >= 1

// At most `at_most` of any `in_any` items in a row may have the trait called `name`.
pub data Limit { name: Text, at_most: Size, in_any: WindowSize }

// The traits that at least one of the items has. A caller's limits may name many more.
pub fn trait_names(items: [Traits]) -> Set<Text> {
  claim every name: Text { result.has(name) == items.any(item => item.has(name)) }

  var names = Set<Text>()
  for item in items { names.extend(item) }

  names
}
