// Draws the dye house, from the back to the front.
import browser
import graphics { Frame, Texture }
import shading { black }
import ../layout { Layout }
import ../outline { Outline }
import ../panels
import ../pose { Pose }
import ../rules/cloth { Cloth }
import ./face
import ./layers
import ./room

// What's kept on the GPU from frame to frame.
pub type Scene { picture: Texture }

pub fn Scene.new(cloth: Cloth) -> Scene {
  picture = face.blank(1024)
  face.paint(picture, cloth, [])
  Scene { picture }
}

pub fn Scene.draw(self, canvas: HTMLCanvasElement, layout: Layout, cloth: Cloth, time: F32) {
  frame = Frame.new(canvas)
  pixel_size = layout.camera.size.y / F32(frame.height)
  pieces = panels.of(cloth.binding.bundle)
  pose = Pose.on_board(layout, Outline.around(pieces))
  frame.render_to_screen(black, (edit pass) => {
    pass.camera = layout.camera
    pass.fill(pixel => room.color_at(pixel.position_2d(), layout, pixel_size))
    layers.draw(edit pass, cloth.binding.bundle, pieces, pose, @picture, pixel_size)
    pass.fill_with_alpha(
      :multiply,
      pixel => room.sunlight(pixel.position_2d(), pixel.uv, time).opaque(),
    )
  })
}
