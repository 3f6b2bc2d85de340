// The state of the editor, and what the composer can do to it. This module knows nothing about the
// screen or the keyboard.
import ./score { Lane, Score, Sign }

pub type Command =
  | step(Int)  // Moves the cursor by this many pulses.
  | go_to_start
  | go_to_end
  | enter(Sign)
  | insert_rest
  | delete
  | delete_previous
  | place(Lane)
  | toggle_pin

pub type App {
  pub readonly score: Score,
  // A pulse, or the empty place after the last one, where the melody grows.
  pub readonly cursor: Size = 0,
}

pub fn App.new(score: Score) -> App { App { score } }

pub fn App.apply(edit self, command: Command) {
  end = @score.pulses.size
  match command {
    :step(pulses) => @cursor += pulses.clamp(-@cursor, end - @cursor)
    :go_to_start => @cursor = 0
    :go_to_end => @cursor = end
    :enter(sign) => {
      @score.enter(@cursor, sign)
      @cursor += 1
    }
    :insert_rest => @score.pulses.insert(@cursor, :rest)
    :delete => if @cursor < end { @score.pulses.remove(@cursor) }
    :delete_previous => if @cursor > 0 {
      @cursor -= 1
      @score.pulses.remove(@cursor)
    }
    :place(lane) => @score.place(@cursor, lane)
    :toggle_pin => @score.toggle_pin(@cursor)
  }
}
