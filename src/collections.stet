// General helpers for lists and sets.

// Returns a key's position in a set, after adding it at the end if it's new.
pub inline fn position_or_add<K: Key + Copy>(edit keys: Set<K>, key: K) -> Int {
  from key

  position = keys.position(key) else keys.size
  if position == keys.size { keys.add(key) }
  position
}

pub spec fn are_distinct(ids: [u32]) -> Bool {
  every j in 0..ids.size {
    every i in 0..j { ids[i] != ids[j] }
  }
}
