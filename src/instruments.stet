// Draws each player's row of keys at the cursor, with what they have to do there.
import extra/tui { Frame, Style }
import ./app { App }
import ./cells
import ./parts { Part }
import ./score { Key }
import ./systems

const keys_column = 10
const key_width = 3
const action_column = 42

pub fn draw(edit frame: Frame, app: App) {
  for row, part in app.parts { draw_player(edit frame, row, part, app.cursor) }
}

// What one player does on one pulse.
data Action { struck: Key? = none, ringing: Key? = none, damped: Key? = none }

fn Action.at(part: Part, at: Size) -> Action {
  sign = part.signs.get(at) else return Action {}
  Action {
    struck: if sign is :stroke(key) { key } else { none },
    ringing: parts.ringing_key(part.signs, at),
    damped: parts.damped_key(part.signs, at),
  }
}

fn Action.describe(self) -> Text {
  var words = List<Text>()
  if @struck is some(key) {
    words.push("strike {key}")
  } else if @ringing is some(key) {
    words.push("let {key} ring")
  }

  if @damped is some(key) { words.push("damp {key}") }
  words.join(", ")
}

fn draw_player(edit frame: Frame, row: Int, part: Part, at: Size) {
  color = systems.color_of(part.player)
  action = Action.at(part, at)
  frame.put(1, row, part.player.title, Style { color, bold: true })

  for key in 1..=10 {
    (text, style): (Text, Style) = if action.struck == key {
      ("▐█▌", Style { color, bold: true })
    } else if action.ringing == key {
      ("▐▒▌", Style { color })
    } else if action.damped == key {
      (" x ", Style { color, bold: true })
    } else {
      ("{key} ".pad_start(key_width), Style { dim: true })
    }

    frame.put(keys_column + (key - 1) * key_width, row, text, style)
  }

  description = action.describe()
  frame.put(action_column, row, description, Style { color, bold: true })

  // Where there's no room for the total, it's left out, since the title has it too.
  free_column = action_column + description.size + 1
  count = "remember {cells.signs_to_remember(part.cells)}"
  with_total = "{count} of {part.signs.size}"
  memory = if free_column + with_total.size <= frame.columns { with_total } else { count }
  memory_column = max(frame.columns - 1 - memory.size, free_column)
  frame.put(memory_column, row, memory, Style { color })
}
