// Looking up the items that `group_by` put under one key.

// Returns one of the groups that `group_by` made, which has none for a key with no items.
pub fn group<K: Key, T>(groups: Map<K, List<T>>, key: K) -> [T] {
  if groups.get(key) is some(items) { items } else { [] }
}
