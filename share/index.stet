// Finds a list's items by a key, so that nothing has to look through them all.

pub type Index<K: Key> { positions: Map<K, List<Int>> }

// An item has up to two keys, and is filed once if they're the same.
pub fn Index.new<K: Key + Copy, T: Copy + Equal>(
  items: [T],
  key_of: fn(T) -> K?,
  also_by: fn(T) -> K? = no_key,
) -> Index<K> {
  claim every key: K {
    every i: Int {
      result.has(key, i)
        == (0 <= i < items.size
          and (key_of(items[i]) == some(key) or also_by(items[i]) == some(key)))
    }
  }

  claim every key: K {
    result.filed_under(key, items)
      == items.filter(it => key_of(it) == some(key) or also_by(it) == some(key))
  }

  var index = Index<K> { positions: Map() }
  for at, item in items {
    invariant every key: K {
      every i: Int {
        index.has(key, i)
          == (0 <= i < at and (key_of(items[i]) == some(key) or also_by(items[i]) == some(key)))
      }
    }

    invariant every key: K {
      index.filed_under(key, items)
        == items[..at].filter(it => key_of(it) == some(key) or also_by(it) == some(key))
    }

    (first, second) = (key_of(item), also_by(item))
    if first is some(key) { index.positions.get_or_insert(key, []).push(at) }
    if second is some(key) and second != first { index.positions.get_or_insert(key, []).push(at) }
  }

  index
}

pub fn no_key<K, T>(_item: T) -> K? { none }

// The positions of the items that have any of these keys.
pub fn Index.look_up<K: Key>(self, keys: [K]) -> List<Int> {
  claim every i: Int {
    result.has(i) == any key in keys { @has(key, i) }
  }

  var found = List<Int>()
  for done, key in keys {
    invariant every i: Int {
      found.has(i) == any it in keys[..done] { @has(it, i) }
    }

    if @positions.get(key) is some(positions) { found.extend(positions) }
  }

  found
}

// The items that have this key, from the list that the index was made of.
pub fn Index.pick<K: Key, T: Copy>(self, key: K, items: [T]) -> List<T> {
  claim result == @filed_under(key, items)

  (@positions.get(key) else []).map(at => copy items[at])
}

// ## What the claims mean

pub spec fn Index.has<K: Key>(self, key: K, at: Int) -> Bool {
  @positions.get(key) is some(positions) and positions.has(at)
}

pub spec fn Index.filed_under<K: Key, T: Copy>(self, key: K, items: [T]) -> [T] {
  (@positions.get(key) else []).filter_map(at => items.get(at))
}
