// Draws the dye house, from the back to the front.
import browser
import graphics { Frame, RenderPass, Texture }
import shading { black, vec2 }
import ../piece { Piece }
import ../studio { Studio }
import ./blocks
import ./cord
import ./face
import ./hanging
import ./layers
import ./motes
import ./peek
import ./room
import ./tubs

// A flap that's still being dragged isn't quite pressed flat.
const held_open: F32 = 0.1

// A piece's dye, and which revision of the piece that was.
data Upload { amounts: Texture, revision: Int }

// What's kept on the GPU from frame to frame, by each piece's id.
pub type Scene { uploads: Map<u32, Upload> = Map() }

pub fn Scene.new() -> Scene { Scene {} }

fn Scene.upload_dye(edit self, studio: Studio) {
  ids = studio.washing.hung.map(hung => hung.piece.id) + [studio.bench.piece.id]
  @uploads.retain((id, _) => ids.has(id) or studio.washing.leaving?.piece.id == id)
  @upload(studio.bench.piece)
  for hung in studio.washing.hung { @upload(hung.piece) }
  if studio.washing.leaving is some(hung) { @upload(hung.piece) }
}

fn Scene.upload(edit self, piece: Piece) {
  if @uploads.get(piece.id)?.revision == piece.revision { return }
  @uploads[piece.id] = Upload { amounts: face.amounts_in(piece.cloth), revision: piece.revision }
}

fn Scene.amounts_in(self, piece: Piece) -> Texture { @uploads[piece.id].amounts }

pub fn Scene.draw(edit self, canvas: HTMLCanvasElement, studio: Studio) {
  @upload_dye(studio)
  (layout, time, piece) = (studio.layout, studio.time, studio.bench.piece)
  var frame = Frame.new(canvas)
  picture = face.paint(edit frame, @amounts_in(piece), piece.wrinkles)
  pixel_size = layout.camera.size.y / F32(frame.height)
  looks = tubs.looks(layout, studio.water, time, pixel_size)
  is_in_tub = studio.bench.hand?.within is not none
  frame.render_to_screen(black, (edit pass) => {
    pass.camera = layout.camera
    pass.fill(pixel => room.color_at(pixel.position_2d(), layout, pixel_size))
    peek.draw(edit pass, picture, layout.board, studio.peek, pixel_size)
    @draw_washing(edit pass, studio, pixel_size)
    tubs.draw_backs(edit pass, looks)
    if is_in_tub { draw_bundle(edit pass, studio, picture, pixel_size) }
    motes.draw(edit pass, studio.water.motes, layout.rinse)
    tubs.draw_fronts(edit pass, looks)
    if not is_in_tub { draw_bundle(edit pass, studio, picture, pixel_size) }
    room.draw_sunlight(edit pass, time)
  })
}

fn Scene.draw_washing(self, edit pass: RenderPass, studio: Studio, pixel_size: F32) {
  (layout, time) = (studio.layout, studio.time)
  hanging.draw_line(edit pass, layout, pixel_size)
  if studio.washing.leaving is some(hung) {
    hanging.draw_piece(edit pass, hung, @amounts_in(hung.piece), layout, time, pixel_size)
  }

  for hung in reverse studio.washing.hung {
    hanging.draw_piece(edit pass, hung, @amounts_in(hung.piece), layout, time, pixel_size)
  }
}

fn draw_bundle(edit pass: RenderPass, studio: Studio, picture: Texture, pixel_size: F32) {
  (bench, stack) = (studio.bench, studio.bench.piece.stack)
  if studio.gesture is some(:folding(_, _, :folded(_, preview))) {
    layers.draw(edit pass, preview, held_open, bench.pose, picture, pixel_size)
    return
  }

  var clamps = copy bench.piece.clamps()
  if studio.gesture?.clamp() is some(in_hand) { clamps.push(in_hand) }
  layers.draw(edit pass, stack, bench.flap?.openness else 0, bench.pose, picture, pixel_size)
  blocks.draw(edit pass, clamps, stack, bench.pose, pixel_size)
  if bench.hand is some(hand) {
    grip = bench.pose.to_room(hand.grip)
    ceiling = vec2(hand.goal.x, studio.layout.camera.top_left.y - 30)
    cord.draw(edit pass, [ceiling, grip], pixel_size)
    cord.draw_pegs(edit pass, [grip], pixel_size)
  }
}
