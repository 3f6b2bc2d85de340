// Draws the cycle in systems, as music is printed. A system is a line of the melody with both parts
// beside it, and holds a whole number of beats.
import extra/tui { Color, Frame, Style }
import ./app { App }
import ./limits
import ./parts { Part }
import ./score { Player }

const pulses_per_beat = 4
const label_width = 10
const pulse_width = 4

// The rows of a system, from its top.
const ruler_row = 0
const melody_row = 4
const system_height = 8

const muted = Style { dim: true }
const fault = Style { color: :red, bold: true, underline: true }
pub const marked = Style { color: :magenta, reverse: true }

// A power of two, so that cycles of the usual lengths fill their systems.
pub fn pulses_per_system(columns: Size) -> Size {
  // One place is kept free for the end of the cycle.
  room = (columns - label_width) / pulse_width - 1
  var pulses = pulses_per_beat
  while pulses * 2 <= room { pulses *= 2 }
  pulses
}

// The pulses from `first` up to `end`, drawn from the row `top`.
data System { first: Size, end: Size, top: Int = 0 }

fn System.column(self, at: Size) -> Int { label_width + (at - @first) * pulse_width }

// Draws the screenful of systems that has the cursor in it.
pub fn draw(edit frame: Frame, app: App) {
  width = pulses_per_system(frame.columns)
  var systems = systems_of(app.score.pulses.size, width)

  // An empty cycle still needs a system, in which to begin the melody.
  if systems.is_empty() { systems.push(System { first: 0, end: 0 }) }

  // The place after the last pulse is on the last system, even if that's full.
  current = min(app.cursor / width, systems.size - 1)
  per_screen = max(frame.rows / system_height, 1)
  for index, system in systems[current - current % per_screen..].first_items(per_screen) {
    draw_system(edit frame, app, System { ..system, top: index * system_height })
  }
}

// The rows of each system of the whole cycle, as a screen of this width shows them.
pub fn as_text(app: App, columns: Size) -> List<Text> {
  systems_of(app.score.pulses.size, pulses_per_system(columns)).map(system => {
    var frame = Frame.new((columns, system_height))
    draw_system(edit frame, app, system)
    frame.text()
  })
}

fn systems_of(size: Size, width: Size) -> List<System> {
  require width > 0

  // **Every pulse** is in one system, in order: each begins where the one before it ends.
  claim (result.last()?.end else 0) == size
  claim every index, system in result {
    system.first == (if index == 0 { 0 } else { result[index - 1].end })
      and system.first < system.end <= system.first + width
      and (system.end == size or system.end == system.first + width)
  }

  List.filled_by(size.ceil_div(width), index => {
    System { first: index * width, end: min((index + 1) * width, size) }
  })
}

fn draw_system(edit frame: Frame, app: App, system: System) {
  for at in system.first..system.end by pulses_per_beat {
    frame.put(system.column(at) + 2, system.top + ruler_row, "╷{at + 1}", muted)
  }

  draw_melody(edit frame, app, system)
  for part in app.parts {
    draw_lane(edit frame, app, system, part)
    draw_brackets(edit frame, system, part)
  }
}

fn draw_melody(edit frame: Frame, app: App, system: System) {
  row = system.top + melody_row
  frame.put(1, row, "Melody", Style { bold: true })
  passage = app.passage()
  for at in system.first..system.end {
    text = app.score.pulses[at].sign().text()
    is_marked = passage is some(pulses) and pulses.has(at)

    // The underline shows the cursor's end of a passage, even on a screen with no colors.
    style = if at == app.cursor {
      Style { bold: true, reverse: true, underline: is_marked }
    } else if is_marked {
      marked
    } else {
      Style { bold: true }
    }

    frame.put(system.column(at), row, "{text.pad_start(3)} ", style)
  }

  if system.end == app.score.pulses.size {
    is_selected = app.cursor == system.end
    style = Style { dim: not is_selected, reverse: is_selected }
    frame.put(system.column(system.end), row, "  ↺ ", style)
  }
}

// The lanes mirror each other, with polos above the melody and sangsih below it.
fn System.lane_row(self, player: Player, distance: Int) -> Int {
  @top + melody_row + if player is :polos { -distance } else { distance }
}

pub table color_of(player: Player) -> Color {
  :polos   => :yellow
  :sangsih => :cyan
}

fn draw_lane(edit frame: Frame, app: App, system: System, part: Part) {
  (player, signs) = (part.player, part.signs[..])
  color = color_of(player)
  stroke_row = system.lane_row(player, 1)
  damp_row = system.lane_row(player, 2)
  frame.put(1, stroke_row, player.title, Style { color, bold: true })
  frame.put(2, damp_row, "damp", muted)

  for at in system.first..system.end {
    is_stroke = signs[at] is :stroke(_)
    pin = if is_stroke and app.score.pulses[at].is_pinned() { "*" } else { " " }
    is_flagged = limits.is_flagged(signs, at, app.score.limits)
    text = "{if is_flagged { "!" } else { "" }}{signs[at].text()}{pin}"
    style = if is_flagged {
      fault
    } else {
      Style { color, bold: is_stroke, dim: signs[at] is :rest }
    }

    frame.put(system.column(at) + pulse_width - text.size, stroke_row, text, style)
    if parts.damped_key(signs, at) is some(key) {
      frame.put(system.column(at), damp_row, "x{key}".pad_start(3), Style { color, dim: true })
    }
  }
}

// Draws a bracket along each repeated cell, with a tick wherever the cell starts over.
fn draw_brackets(edit frame: Frame, system: System, part: Part) {
  row = system.lane_row(part.player, 3)
  style = Style { color: color_of(part.player) }
  (opening, tick, closing) = if part.player is :polos { ("╭", "┬", "╮") } else { ("╰", "┴", "╯") }
  frame.put(2, row, "repeat", muted)

  var end = 0
  for cell in part.cells {
    start = end
    end += cell.pulses()
    first_shown = max(start, system.first)
    if cell.times == 1 or first_shown >= min(end, system.end) { continue }

    for at in first_shown..min(end, system.end) {
      starts_over = cell.signs.size > 1 and (at - start) % cell.signs.size == 0
      left = if at == start { opening } else if starts_over { tick } else { "─" }
      right = if at + 1 == end { closing } else { "─" }
      frame.put(system.column(at), row, "{left}──{right}", style)
    }

    if first_shown == start {
      frame.put(system.column(start) + 1, row, "×{cell.times}", style)
    }
  }
}
