// What the shaders draw with. A shape is given as the pixel's distance from its edge, which is
// negative inside it.
import shading { Rgb, Rgba, Vec2, saturate, smoothstep, sqrt, transparent, vec2 }
import ./layout { Viewport }

// The moon is at the top left, which is the same corner when the maze stands on end.
pub const toward_moon = vec2(-0.7071, -0.7071)

// What any shader may need to know of the frame.
pub data Shot { time: F32, pixel_size: F32, viewport: Viewport }

// One pixel, built up in coats. Its color is premultiplied.
pub type Paint { pub readonly color: Rgba, pixel_size: F32 }

pub fn Paint.new(pixel_size: F32) -> Paint { Paint { color: transparent, pixel_size } }

pub fn Paint.fill(edit self, shape: F32, color: Rgb, opacity: F32 = 1) {
  @color = @color.mix(color.opaque(), saturate(0.5 - shape / @pixel_size) * opacity)
}

pub fn Paint.shadow(edit self, shape: F32, blur: F32, opacity: F32) {
  @color = @color.mix(shading.black.opaque(), smoothstep(blur, -blur, shape) * opacity)
}

// Adds light without hiding what's behind.
pub fn Paint.glow(edit self, light: Rgb) { @color += light.with_alpha(0) }

pub fn to_segment(point: Vec2, from: Vec2, to: Vec2) -> F32 {
  span = to - from
  nearest = from + span * saturate((point - from).dot(span) / max(span.length_squared(), 1e-9))
  (point - nearest).length()
}

// This is only exact for a circle, but is close enough near the edge of an oval.
pub fn oval(point: Vec2, radii: Vec2) -> F32 {
  ((point / radii).length() - 1) * min(radii.x, radii.y)
}

// How much light falls on a point of a dome that has a radius of 1, from 0 to 1.
pub fn dome_light(point: Vec2, toward_light: Vec2) -> F32 {
  saturate(point.dot(toward_light) * 0.6 + sqrt(max(1 - point.length_squared(), 0)) * 0.8)
}

// A vector as it's seen by something that faces along `forward`, for which x is ahead.
pub fn seen_facing(vector: Vec2, forward: Vec2) -> Vec2 {
  vec2(vector.dot(forward), forward.cross(vector))
}
