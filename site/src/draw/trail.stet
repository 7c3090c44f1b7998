// The shape of a moving speck or clod: a dot that's stretched back along its path.
import shading { Vec2, saturate }

// `along` runs from 0.0 at the head to 1.0 at the tail, and `nearness` from 1.0 on the path to 0.0
// at the edge.
pub data TrailPlace { along: F32, nearness: F32 }

// `trail` goes from the head to the tail.
pub fn place_on_trail(at: Vec2, head: Vec2, trail: Vec2, radius: F32) -> TrailPlace {
  along = saturate((at - head).dot(trail) / (trail.length_squared() + 0.0001))
  TrailPlace { along, nearness: 1 - (at - head - trail * along).length() / radius }
}
