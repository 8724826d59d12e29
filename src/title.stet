// The section that opens the sheet and the puzzle pages, with a picture of the solid.
import markup
import ./command_text
import ./grid { Cube }
import ./picture
import ./sections { Section }

// It has room for one line of a command, and grows by any others.
pub fn section(target: [Cube], piece_count: Int, command: Str? = none) -> Section {
  var height = 190, command_svg: Html = ""
  if command is some(text) {
    lines = command_text.wrap(text)
    command_svg = command_text.draw(lines, first_baseline: 162)
    height += command_text.height_of(lines.size - 1)
  }

  solid = picture.cubes(picture.painted(target, picture.wood))
  svg: Html = """
    <text class='title' y='76'>A block puzzle in {piece_count} pieces</text>
    <text y='110'>Glue {target.size} cubes into the pieces below, and build the solid on the right.</text>
    <text y='132'>There's just one way to do it, apart from turning the whole solid.</text>
    {command_svg}
    <g id='target'>{solid.centered(850, 108, picture.percent_to_fit([solid], 220, 156))}</g>
    """
  Section { svg, height }
}
