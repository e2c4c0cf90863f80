// Draws the dye house, from the back to the front.
import browser
import graphics { Frame, RenderPass, Texture }
import shading { black, vec2 }
import ../studio { Studio }
import ./blocks
import ./cord
import ./face
import ./layers
import ./motes
import ./peek
import ./room
import ./tubs

// What's kept on the GPU from frame to frame. `painted` is the revision that the picture shows.
pub type Scene { picture: Texture, painted: Int? = none }

pub fn Scene.new() -> Scene { Scene { picture: face.blank(1024) } }

pub fn Scene.draw(edit self, canvas: HTMLCanvasElement, studio: Studio) {
  (layout, time, piece) = (studio.layout, studio.time, studio.bench.piece)
  if @painted != piece.revision { face.paint(@picture, piece.cloth, piece.wrinkles) }
  @painted = piece.revision

  frame = Frame.new(canvas)
  pixel_size = layout.camera.size.y / F32(frame.height)
  looks = tubs.looks(layout, studio.water, time, pixel_size)
  is_in_tub = studio.bench.hand?.within is not none
  frame.render_to_screen(black, (edit pass) => {
    pass.camera = layout.camera
    pass.fill(pixel => room.color_at(pixel.position_2d(), layout, pixel_size))
    peek.draw(edit pass, @picture, layout.board, studio.peek, pixel_size)
    tubs.draw_backs(edit pass, looks)
    if is_in_tub { @draw_bundle(edit pass, studio, pixel_size) }
    motes.draw(edit pass, studio.water.motes, layout.rinse)
    tubs.draw_fronts(edit pass, looks)
    if not is_in_tub { @draw_bundle(edit pass, studio, pixel_size) }
    pass.fill_with_alpha(
      :multiply,
      pixel => room.sunlight(pixel.position_2d(), pixel.uv, time).opaque(),
    )
  })
}

fn Scene.draw_bundle(self, edit pass: RenderPass, studio: Studio, pixel_size: F32) {
  (bench, stack) = (studio.bench, studio.bench.piece.stack)
  layers.draw(edit pass, stack, bench.swing?.openness else 0, bench.pose, @picture, pixel_size)
  blocks.draw(edit pass, bench.piece.clamps(), stack, bench.pose, pixel_size)
  if bench.hand is some(hand) {
    grip = bench.pose.to_room(hand.grip)
    cord.draw(
      edit pass,
      [vec2(hand.goal.x, studio.layout.camera.top_left.y - 30), grip],
      pixel_size,
    )
    cord.draw_pegs(edit pass, [grip], pixel_size)
  }
}
