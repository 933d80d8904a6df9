// How far straightening may take the end of a line from where it was drawn.
import ./geometry { Vec, direction, distance }
import ./rails { Rail }
import ./standing { limit_for }

// Room for an end to be rounded to a dot, in pixels.
const rounding = 0.1

// An end is brought in to this far short of its limit, since its neighbors pull it back a little.
const spare = 1.0

// Keeps a node within `length` of `post`.
pub data Leash { node: Size, post: Vec, length: F64 }

// `size` is the piece's width and height, and `lean` is 0 until one of its points is dragged. Going
// by its square gives a small drag next to no room for a jump, and a large one all that it needs.
pub fn leash_length(size: Vec, lean: F64) -> F64 {
  limit_for(size) + 3.0 * lean * lean * size.length()
}

pub fn Leash.allows(self, place: Vec) -> Bool { distance(place, @post) <= @length - rounding }

// This is 1 while the leash is slack, and begins to grow a little before it runs out.
pub fn Leash.strain(self, place: Vec) -> F64 { max(distance(place, @post) / (0.75 * @length), 1.0) }

// The move that would bring a place safely within the leash, unless it's there already.
pub fn Leash.way_in(self, place: Vec) -> Vec? {
  excess = distance(place, @post) - (@length - spare)
  if excess > 0.0 { direction(place, @post) * excess } else { none }
}

// What's left of the leash for a node that can only slide along a rail. If the rail passes out of
// its reach, the node is kept about where it passes nearest.
pub fn Leash.along(self, rail: Rail) -> Leash {
  post = rail.nearest(@post)
  room = @length.powi(2) - (post - @post).length_squared()
  Leash { ..self, post, length: max(room, (2.0 * spare).powi(2)).sqrt() }
}
