// Finds a permit type in a Map without the Map's own hashing and comparing, which would otherwise
// be a third of the time that it takes to read an application.

const slot_bits = 10

// Remembers where in a Map some names were. A position is only a guess until the name there has
// been compared, so names that share a slot are slower to find, and are never mixed up.
pub type Shortcuts { positions: [u16; 1 << slot_bits] = [0; 1 << slot_bits] }

pub fn Shortcuts.new() -> Shortcuts { Shortcuts {} }

// A name's position in the map, or none if it isn't there.
pub inline fn Shortcuts.position<V: Any>(self, map: Map<Text, V>, name: Str) -> Int? {
  @find(map, name) else map.position(name)
}

// The same, but a name that isn't there is added, with the value that `make` gives.
pub inline fn Shortcuts.position_or_insert<V: Owned>(
  edit self,
  edit map: Map<Text, V>,
  name: Str,
  make: pure fn() -> V,
) -> Int {
  @find(map, name) else @look_up(edit map, name, make)
}

// Finds or adds a name the slow way, and leaves a shortcut for next time.
fn Shortcuts.look_up<V: Owned>(
  edit self,
  edit map: Map<Text, V>,
  name: Str,
  make: pure fn() -> V,
) -> Int {
  claim 0 <= result < map.size

  position = map.position_or_insert(name, make())
  @remember(name, position)
  position
}

// A name's position in the map, if the shortcut leads there. If not, ask the map.
pub inline fn Shortcuts.find<V: Any>(self, map: Map<Text, V>, name: Str) -> Size? {
  claim if result is some(position) { position < map.size and map.key_at(position) == name }

  if name.size < 8 { return none }
  words = words_of(name, name.size)
  position = Int(@positions[slot_of(words)])
  if position >= map.size { return none }

  key = map.key_at(position)
  if key.size != name.size { return none }
  found = words_of(key, name.size)
  differences =
    (found[0] ^ words[0]) | (found[1] ^ words[1]) | (found[2] ^ words[2]) | (found[3] ^ words[3])
  prove if differences == 0 { found == words }
  if differences == 0 and (name.size <= 32 or key == name) { position } else { none }
}

pub fn Shortcuts.remember(edit self, name: Str, position: Int) {
  if name.size >= 8 and u16.of(position) is some(small) {
    @positions[slot_of(words_of(name, name.size))] = small
  }
}

// The first and last 16 bytes, with no branch on the size. They cover a name of up to 32.
inline fn words_of(name: [u8], size: Size) -> [u64; 4] {
  require 8 <= size <= name.size

  second = min(8, size - 8)
  [
    name.load_le64(0),
    name.load_le64(second),
    name.load_le64(size - 8 - second),
    name.load_le64(size - 8),
  ]
}

inline fn slot_of(words: [u64; 4]) -> Int {
  front = words[0] +% words[1].rotate_left(21)
  back = words[2].rotate_left(43) +% words[3].rotate_left(11)
  Int(((front ^ back) *% 0x9e37_79b9_7f4a_7c15) >> (64 - slot_bits))
}
