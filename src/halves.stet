// Tries a change on many things at once, which is much quicker than trying it on each.

// Gives `try_group` all of `items`, and then each half of any group that it returns false for. So
// one awkward item doesn't hold the others back.
pub fn try_in_halves<T>(items: [T], try_group: fn([T]) -> Bool) {
  var groups = List<[T]>()
  if not items.is_empty() { groups.push(items) }
  while groups.pop() is some(group) {
    if not try_group(group) and group.size > 1 {
      groups.push(group[group.size / 2..])
      groups.push(group[..group.size / 2])
    }
  }
}
