// Finds the repeated cells in a part, so that its player has as little as possible to remember.
import ./score { Sign }

// Signs that are played one or more times running. It's bracketed if that's more than once.
pub data Cell { signs: List<Sign>, times: Size }

pub fn Cell.pulses(self) -> Size { @signs.size * @times }

// Two or three equal signs are easier to read than a bracket.
const min_bracketed_pulses = 4

pub spec fn repeated(signs: [Sign], times: Int) -> [Sign] {
  claim result.size == signs.size * max(times, 0)

  if times <= 0 { [] } else { repeated(signs, times - 1) + signs }
}

pub spec fn written_out(cells: [Cell]) -> [Sign] {
  last = cells.last() else return []
  written_out(cells[..cells.size - 1]) + repeated(last.signs, last.times)
}

pub fn find(signs: [Sign]) -> List<Cell> {
  // **Brackets.** Playing the cells gives exactly the part.
  claim written_out(result) == signs
  claim every cell in result { cell.signs.size >= 1 and cell.times >= 1 }

  plans = plan(signs)
  var cells = List<Cell>(), at = 0
  while at < signs.size {
    cell = cell_at(signs[at..], plans[at].length, plans[at].times)
    at += cell.pulses()
    cells.push(cell)
  }

  cells
}

// Takes the first `length` signs as a cell, and counts its repeats up to `max_times`.
fn cell_at(signs: [Sign], length: Size, max_times: Size) -> Cell {
  require 1 <= length <= signs.size
  claim 1 <= result.signs.size * result.times <= signs.size
  claim repeated(result.signs, result.times) == signs[..result.signs.size * result.times]

  figure = signs[..length]
  var times = 1, end = length
  while times < max_times and end + length <= signs.size and signs[end..end + length] == figure {
    invariant times >= 1 and end == length * times and end <= signs.size

    times += 1
    end += length
  }

  Cell { signs: copy figure, times }
}

pub fn signs_to_remember(cells: [Cell]) -> Size { cells.sum(cell => cell.signs.size) }

// The best cell to begin with at some pulse, and what it then takes to write the rest of the part.
data Plan { length: Size = 1, times: Size = 1, signs: Size = 0, brackets: Size = 0 }

// Returns a plan for each pulse, which has the fewest signs, and then the fewest brackets. Among
// equals, a bracket opens as early as it can.
fn plan(signs: [Sign]) -> List<Plan> {
  var plans = List.filled(signs.size + 1, Plan {})

  // This runs after every edit, and bytes compare much faster than signs.
  codes = signs.map(sign => code_of(sign))

  // For each length, how many signs running from `at` come again that much later.
  var echoes = List.filled(signs.size / 2 + 1, 0)
  for at in reverse 0..signs.size {
    ahead = codes[at..]
    for length in 1..min(ahead.size, echoes.size) {
      echoes[length] = (echoes[length] + 1) * Int(ahead[0] == ahead[length])
    }

    plans[at] = best_plan(plans[at..], echoes[..=ahead.size / 2])
  }

  plans
}

// `plans` has the plan for each later pulse, by its distance from this one.
fn best_plan(plans: [Plan], echoes: [Int]) -> Plan {
  var best = Plan { signs: plans[1].signs + 1, brackets: plans[1].brackets }

  // A cell that fits twice into the repeats of a shorter one is just several of that one.
  var covered = 0
  for length in 1..echoes.size {
    if echoes[length] < length or 2 * length <= covered { continue }
    covered = length + echoes[length]

    for times in max(2, min_bracketed_pulses.ceil_div(length))..=covered / length {
      rest = plans[length * times]
      candidate = Plan { length, times, signs: rest.signs + length, brackets: rest.brackets + 1 }
      if (candidate.signs, candidate.brackets) <= (best.signs, best.brackets) { best = candidate }
    }
  }

  best
}

fn code_of(sign: Sign) -> u8 {
  match sign {
    :stroke(key) => u8(key)
    :hold => 11
    :rest => 0
  }
}

// `plan` compares the codes in place of the signs, so no two signs may share one.
claim every first: Sign {
  every second: Sign { (code_of(first) == code_of(second)) == (first == second) }
}
