// Draws the dye house, from the back to the front.
import browser
import graphics { Frame, Texture }
import shading { black }
import ../studio { Studio }
import ./blocks
import ./face
import ./layers
import ./room

// What's kept on the GPU from frame to frame. `painted` is the revision that the picture shows.
pub type Scene { picture: Texture, painted: Int? = none }

pub fn Scene.new() -> Scene { Scene { picture: face.blank(1024) } }

pub fn Scene.draw(edit self, canvas: HTMLCanvasElement, studio: Studio) {
  (layout, time, bench, piece) = (studio.layout, studio.time, studio.bench, studio.bench.piece)
  if @painted != piece.revision { face.paint(@picture, piece.cloth, piece.wrinkles) }
  @painted = piece.revision

  frame = Frame.new(canvas)
  pixel_size = layout.camera.size.y / F32(frame.height)
  frame.render_to_screen(black, (edit pass) => {
    pass.camera = layout.camera
    pass.fill(pixel => room.color_at(pixel.position_2d(), layout, pixel_size))
    layers.draw(
      edit pass,
      piece.stack,
      bench.swing?.openness else 0,
      bench.pose,
      @picture,
      pixel_size,
    )
    blocks.draw(edit pass, piece.clamps(), piece.stack, bench.pose, pixel_size)
    pass.fill_with_alpha(
      :multiply,
      pixel => room.sunlight(pixel.position_2d(), pixel.uv, time).opaque(),
    )
  })
}
