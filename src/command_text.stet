// Sets the command that remakes a puzzle in type, in as many lines as it takes.
import markup
import unicode
import ./sections { Section }

const columns = 88  // This many characters fit to the left of the title's picture.
const line_height = 18

// Breaks the command as a terminal would. It drops no space, since one may be part of a name.
pub fn wrap(command: Str) -> List<Text> {
  var lines = List<Text>(), line = ""
  for grapheme in unicode.graphemes(command) {
    if unicode.display_width(line) + unicode.display_width(grapheme) > columns {
      lines.push(replace(edit line, ""))
    }

    line += grapheme
  }

  lines + [line]
}

pub fn height_of(line_count: Int) -> Int { line_count * line_height }

pub fn lines_within(height: Int) -> Int { height / line_height }

pub fn draw(lines: [Text], first_baseline: Int) -> Html {
  var spans = List<Html>()
  for index, line in lines {
    spans.push("<tspan x='0' y='{first_baseline + height_of(index)}'>{line}</tspan>")
  }

  "<text class='recipe' xml:space='preserve'>{spans}</text>"
}

// Gives the lines a section of their own.
pub fn section(lines: [Text]) -> Section {
  Section { svg: draw(lines, first_baseline: 13), height: height_of(lines.size) }
}
