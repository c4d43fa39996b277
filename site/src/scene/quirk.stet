// A number from 0 to 1 that looks random, and is the same on every frame. `thing` says which
// potato or pebble it's for, and `aspect` tells apart the numbers of one thing.
pub fn quirk(thing: Int, aspect: Int) -> F64 {
  ((F64(thing) * 12.9898 + F64(aspect) * 78.233).sin() * 43758.5453).floor_mod(1.0)
}
