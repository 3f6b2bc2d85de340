// What the screen shows, and what each key does.
import extra/term_ui as ui
import extra/tui { Style }
import ./app { App, Command }
import ./sheet

const muted = Style { dim: true }

// This runs again after every key or timer, so the state changes only inside a handler.
pub fn show(edit app: App) {
  ui.with_size((columns, _) => {
    ui.label(" Two Players, One Melody", style: Style { bold: true })
    ui.canvas((edit frame) => sheet.draw(edit frame, app))
    ui.label(" 1-9 0 key  - hold  . rest  ↑ polos  ↓ sangsih  b both  p pin  q quit", style: muted)

    ui.on_event(event => {
      :key(key, :plain) = event else return false
      app.apply(command_for(key, sheet.pulses_per_system(columns)) else return false)
      true
    })
  })

  if ui.is_pressed(:char('q')) { ui.quit() }
}

fn command_for(key: tui.Key, system_width: Size) -> Command? {
  match key {
    :left => :step(-1)
    :right => :step(1)
    :page_up => :step(-system_width)
    :page_down => :step(system_width)
    :home => :go_to_start
    :end => :go_to_end
    :char('0') => :enter(:stroke(10))
    :char('-') => :enter(:hold)
    :char('.') => :enter(:rest)
    :char('i') | :insert => :insert_rest
    :char('x') | :delete => :delete
    :up => :place(:polos)
    :down => :place(:sangsih)
    :char('b') => :place(:both)
    :char('p') => :toggle_pin
    :backspace => :delete_previous
    :char(other) => :enter(:stroke(try other.to_digit(10)))
    else => none
  }
}
