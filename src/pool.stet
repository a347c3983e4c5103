// Keeps one copy of each value, so that equal values can share it.

pub type Pool<T: Key + Copy + Owned> { values: Map<T, Frozen<T>> }

pub fn Pool.new<T: Key + Copy + Owned>() -> Pool<T> { Pool { values: Map() } }

pub fn Pool.share(edit self, value: T) -> Frozen<T> {
  @values.get_or_insert_by(value, () => Frozen.of(value))
}
