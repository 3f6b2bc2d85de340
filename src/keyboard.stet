// Splits what the terminal sends into whole keys, and keeps them until the editor is ready. The
// mouse, pastes and the terminal's replies go no further than this.
import extra/tui
import ./sequences { escape }

// After this long, what has come of a sequence is taken as typing. It's more than the quarter of a
// second that a poor connection may pause, and less than the gap between keys at three a second.
const max_pause = 300ms

// A semicolon isn't one of the editor's keys, so waiting longer after one holds no typing up.
const max_pause_after_semicolon = 1s

// While keys are waiting, the terminal is still read this often, to see the pauses in what follows.
const look_interval = 20ms

// A shorter look for the rest of a sequence might end before the terminal had been read at all.
const last_look = 10ms

const paste_start = "\x1b[200~"
const paste_end = "\x1b[201~"

// This way of writing Esc can't be the start of anything else.
const whole_escape = "\x1b[27u"

// A key that came right behind Esc may have been Alt and that key.
type Press = plain(List<u8>) | after_escape(List<u8>)

pub type Keyboard {
  waiting: Deque<Press> = Deque(),
  unfinished: List<u8> = [],
  is_in_paste: Bool = false,
  uses_escape: Bool = false,
  heard_at: MonotonicTime,
  looked_at: MonotonicTime,
}

pub fn Keyboard.new(now: MonotonicTime) -> Keyboard { Keyboard { heard_at: now, looked_at: now } }

// Sets whether `next` returns Esc and a key right behind it, or drops both. The rule for that is in
// src/keymap.stet.
pub fn Keyboard.set_uses_escape(edit self, uses_escape: Bool) { @uses_escape = uses_escape }

// Returns the next key as the terminal sent it, or Esc and the next.
pub fn Keyboard.next(edit self) -> List<u8>? {
  loop {
    match try @waiting.pop_front() {
      :plain(key) => return key
      :after_escape(key) => if @uses_escape { return concat([whole_escape, key]) }
    }
  }
}

// How long to read the terminal for before calling `next`, or none if it needn't be read yet.
pub fn Keyboard.time_to_read(self, now: MonotonicTime) -> Duration? {
  is_undecided = not @unfinished.is_empty() and not @is_in_paste
  if @waiting.is_empty() {
    if is_undecided { max(@deadline() - now, last_look) } else { forever }
  } else if now - @looked_at >= look_interval {
    if is_undecided { last_look } else { 1ms }
  } else {
    none
  }
}

pub fn Keyboard.receive(edit self, bytes: [u8], now: MonotonicTime) {
  (@heard_at, @looked_at) = (now, now)
  @unfinished.extend(bytes)
  @split(has_paused: false)
}

// Call this when a read has found nothing. The time alone is no sign of a pause, since the rest may
// have come while the editor was busy.
pub fn Keyboard.note_silence(edit self, now: MonotonicTime) {
  @looked_at = now
  if now >= @deadline() { @split(has_paused: true) }
}

fn Keyboard.deadline(self) -> MonotonicTime {
  is_report = @unfinished.starts_with("\x1b[") and @unfinished.has(';')
  @heard_at + if is_report { max_pause_after_semicolon } else { max_pause }
}

fn Keyboard.split(edit self, has_paused: Bool) {
  bytes = replace(edit @unfinished, [])
  var rest = bytes[..]
  loop {
    if @is_in_paste {
      end = rest.find_bytes(paste_end) else {
        rest = rest.last_items(paste_end.size - 1)
        break
      }

      rest = rest[end + paste_end.size..]
      @is_in_paste = false
    }

    first = first_of(rest, has_paused) else break
    is_after_escape = first == [escape] and rest.size > 1
    sent = if is_after_escape { first_of(rest[1..], has_paused) else break } else { first }
    rest = rest[Int(is_after_escape) + sent.size..]
    @is_in_paste = sent == paste_start.bytes

    key = key_of(sent)
    if is_after_escape {
      @waiting.push_back(:after_escape(key else []))
    } else if key is some(found) {
      @waiting.push_back(:plain(found))
    }
  }

  @unfinished = copy rest
}

// The first sequence or else the first byte, or none if that isn't known yet.
fn first_of(bytes: [u8], has_paused: Bool) -> [u8]? {
  match sequences.front_of(bytes) {
    :sequence(size) => bytes[..size]
    :unfinished if not has_paused => none
    :unfinished | :typed => bytes.slice(0, 1)
  }
}

// Returns none unless the library will read it as one key, with nothing left over to wait on.
fn key_of(sent: [u8]) -> List<u8>? {
  if sent == [escape] { return copy whole_escape.bytes }

  var parser = tui.InputParser.new(sent.size)
  parser.push(sent)
  if parser.next() is some(:key(_, _)) and parser.last_bytes() == sent { copy sent } else { none }
}
