// A sheet to take to the table: one HTML file that needs nothing else, with a piece and its plan.
import codec
import markup
import ./draw/face
import ./ledger { Ledger }
import ./listing { Card, cards_for, remark_on }
import ./piece { Piece }
import ./png
import ./sketch { Mark, sketch_size }

const style: Html = embed "sheet.html"

pub fn sheet_for(piece: Piece) -> Html {
  Ledger { taken, green, blue, rinse } = Ledger.of(piece)
  picture = "data:image/png;base64,{codec.base64(picture_of(piece))}"
  cards = cards_for(piece)
  steps = List.filled_by(cards.size, k => step(k + 1, cards[k].value))
  remark: Html = if remark_on(piece.plan.standing) is some(words) { "<p>{words}</p>" } else { "" }
  """
    <!doctype html>
    <html lang="en">
    <meta charset="utf-8">
    <meta name="viewport" content="width=device-width, initial-scale=1">
    <title>A plan for an indigo cloth</title>
    {style}
    <h1>A plan for an indigo cloth</h1>
    <figure>
      <img src="{picture}" alt="The opened cloth">
      <figcaption>The cloth is 80 cm square, and is shown as if it had just been opened.</figcaption>
    </figure>
    <h2>Ledger</h2>
    <p>{taken.with_commas()} mg from the vat = {green.with_commas()} green + {blue.with_commas()} blue + {rinse.with_commas()} rinsed</p>
    <h2>Steps</h2>
    <p>The seconds here only compare one dip with another. They aren't a real vat's.</p>
    <p class="key">A shaded flap goes over at a dashed crease, and under at one with dots. Blue is the liquid, at its deepest.</p>
    {remark}
    <ol>{steps}</ol>
    </html>
    """
}

// The cells are in the order that they lie on the opened cloth, however it's folded.
fn picture_of(piece: Piece) -> List<u8> {
  var pixels = List<u8>()
  for cell in piece.cloth.dye.cells {
    color = face.color_of(cell).to_srgb()
    for light in [color.r, color.g, color.b] {
      pixels.push(u8((light * 255).round().to_int_clamped(0, 255)))
    }
  }

  png.encode(pixels, piece.cloth.binding.weave.across)
}

fn step(number: Int, card: Card) -> Html {
  """
    <li>
      <svg viewBox="0 0 {sketch_size} {sketch_size}" aria-hidden="true" stroke-linejoin="round">{card.marks.map(path)}</svg>
      <p><b>{number}.</b> {card.words}</p>
    </li>
    """
}

fn path(mark: Mark) -> Html {
  ink = mark.ink
  """
    <path d="{mark.path}" fill="{ink.fill}" stroke="{ink.stroke}" stroke-width="{ink.width}" stroke-dasharray="{ink.dashes}"/>
    """
}
