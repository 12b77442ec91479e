// Removes keys from a Set or a Map time after time, and only looks at those added since last time.
// That keeps a restart cheap after a long log.
//
// It relies on the order of the keys. A new one goes at the end, and `swap_remove` fills a gap with
// the last one, so the keys that outlasted the last sweep stay at the start. That only holds if the
// collection has one sweeper, and nothing else removes from it.

pub type Sweeper { kept: Size = 0 }  // How many keys outlasted the last sweep.

pub fn Sweeper.new() -> Sweeper { Sweeper {} }

// Works as the collection's own `retain` does, but a key that's kept once is kept for good.
pub inline fn Sweeper.retain<K: Owned, C: Keyed<K>>(edit self, edit keys: C, keeps: fn(K) -> Bool) {
  // Going backward, the key that's moved into a gap has been looked at already.
  for at in reverse @kept..keys.key_count() {
    key = keys.nth_key(at)
    if not keeps(key) { keys.remove_key(key) }
  }

  @kept = keys.key_count()
}

// What a Set and a Map have in common.
pub trait Keyed<K> {
  key_count(self) -> Size
  nth_key(self, at: Int) -> K
  remove_key(edit self, key: K)
}

pub Set<K: Key + Copy> is Keyed<K> {
  fn key_count(self) -> Size { @size }
  fn nth_key(self, at: Int) -> K { @key_at(at) }
  fn remove_key(edit self, key: K) { @swap_remove(key) }
}

pub Map<K: Key + Copy, V> is Keyed<K> {
  fn key_count(self) -> Size { @size }
  fn nth_key(self, at: Int) -> K { @key_at(at) }
  fn remove_key(edit self, key: K) { _ = @swap_remove(key) }
}

test "sweeping leaves what a whole retain would, if what was kept is still wanted" (
  rounds: List<List<u8>>,
) {
  var sweeper = Sweeper(), swept = Set<u8>(), plain = Set<u8>()
  for round, added in rounds {
    swept.extend(added)
    plain.extend(added)
    sweeper.retain(edit swept, (key: u8) => key % 8 <= round)
    plain.retain(key => key % 8 <= round)
    expect swept == plain
  }
}
