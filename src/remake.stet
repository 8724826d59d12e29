// Words the command that makes a puzzle again, for a shell.
import shlex
import system
import ./options { Options, usual_max_cuts, usual_time_limit }

// It spells out the number of pieces and the seed, even if the options left them to the program.
pub fn command(options: Options, piece_count: Int, seed: u64) -> Text {
  var words: List<Text> = ["cubecut", solid_argument(options), "--pieces {piece_count}"]
  if options.last is some(size) { words.push("--last {size}") }
  words.push("--seed {seed}")

  // A puzzle that was found under a raised limit may be out of reach without it.
  if options.max_cuts > usual_max_cuts { words.push("--max-cuts {options.max_cuts}") }
  if options.time_limit > usual_time_limit { words.push("--time-limit {options.time_limit}") }
  if options.allow_tipping { words.push("--allow-tipping") }
  words.join(" ")
}

fn solid_argument(options: Options) -> Text {
  plan = options.plan else return options.solid_name()

  // As a word of its own, a name that starts with a dash would be taken for an option.
  separator = if plan.text().starts_with("-") { "=" } else { " " }
  "--plan{separator}{shell_word(plan.text())}"
}

// Spells out in bytes any name that a terminal or an SVG file couldn't show as it is.
fn shell_word(name: Str) -> Text {
  if not name.chars.any(char => char.is_unsafe_to_print() or Int(char) is 0xfffe | 0xffff) {
    return shlex.quote(name)
  }

  spelled = system.raw_name_bytes(name).map(byte => {
    is_plain = byte is ' '..='~' and byte is not '\'' | '\\'
    if is_plain { "{Char(byte)}" } else { "\\{Int(byte).to_radix(8, 3)}" }
  })

  "$'{spelled.join("")}'"
}
