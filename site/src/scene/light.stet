// The colored light that scents, sugar and the nest throw on the ground.
import gpu
import graphics { Frame, Texture }
import shading { Camera2d, Quad, Rgb, Vec2, saturate, transparent }

pub data Lamp { at: Vec2, radius: F32, color: Rgb }

// The light is all soft, so a small texture does for any window.
pub fn gather(edit frame: Frame, camera: Camera2d, lamps: [Lamp]) -> Texture {
  frame.render_to_texture(384, 216, transparent, (edit pass) => {
    pass.camera = camera
    pass.draw_quads(
      gpu.Buffer.of(lamps),
      :add,
      lamp => Quad.square(lamp.at, lamp.radius),
      (pixel, lamp) => lamp.color.with_alpha(
        saturate(1 - (pixel.uv * 2 - 1).length_squared()).powi(3)
      ),
    )
  })
}
