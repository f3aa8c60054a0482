// One fish's hum, and how it answers the signals that reach it. A voice knows nothing else about
// the tank, so nothing else can move it.
import json { Json }
import ./chord { Note, Pitch, hertz, pitch_of }
import ./range { Range, margin }

pub const ticks_a_second = 60

// A strong signal that's closer in pitch than this blurs a fish's senses.
pub const jam_width = 12 * hertz

// How far a pitch moves in a tick, between notes and beside one.
pub const slide_step = 60
const lean_step = 12

// How many ticks a fish puts up with a shared note, at the least, if it has no clear one to go to.
const least_patience = 150

// A new fish has this many more ticks of patience for each accent below its own, so that roommates
// don't all leave a shared note at the same moment.
const patience_stagger = 12

// With a clear note to go to, its patience runs out this many times faster.
const eagerness = 3

// Another fish's hum, as it arrives.
pub data Signal { sender: Int, pitch: Pitch, is_strong: Bool }

// Each fish holds its notes a few hundredths of a hertz off true. Without that, two far-apart fish
// on one note could cancel each other out for good. There's an accent for each of twenty fish.
pub type Accent = Int where -6 <= it <= 13

// The type has its own numbers, so that a slip in these can't change which saves are loaded.
pub const lowest_accent = -6
pub const highest_accent = 13

// A random number, which keeps two fish from always doing the same thing at once.
pub type Whim = Int where 0 <= it < least_patience

pub type Voice {
  pub readonly range: Range,
  pub readonly pitch: Pitch,
  // The note that the fish is on, or is sliding to.
  pub readonly note: Note,
  pub readonly is_chirping: Bool = false,
  pub readonly accent: Accent,
  patience: Int,
}
  claim @range.holds(@pitch)
  claim @range.has_note(@note)
  claim 0 < @patience < 3 * least_patience

pub Voice is Json

// A new fish starts on its lowest note, or the one above.
pub fn Voice.new(range: Range, accent: Accent, starts_higher: Bool = false) -> Voice {
  claim result.range == range

  note = if starts_higher { range.lowest + 1 } else { range.lowest }
  patience = least_patience + patience_stagger * (accent - lowest_accent)
  Voice { range, accent, note, pitch: pitch_of(note) + accent, patience }
}

// The pitch in the water. A chirp is a quick leap to the next note and back.
pub fn Voice.sounding(self) -> Int {
  claim @range.holds(result)
  claim if not @is_chirping { result == @pitch }
  claim if @is_chirping {
    any note: Note { (note - @note).abs() == 1 and result == pitch_of(note) }
  }

  if not @is_chirping { return @pitch }
  pitch_of(if @note < @range.highest { @note + 1 } else { @note - 1 })
}

pub fn Voice.is_on_note(self) -> Bool { (@pitch - pitch_of(@note)).abs() <= margin }

pub fn Voice.is_in_tune(self) -> Bool { @pitch == pitch_of(@note) + @accent }

pub fn Voice.is_jammed_by(self, signal: Signal) -> Bool {
  signal.is_strong and (signal.pitch - @pitch).abs() < jam_width
}

// The rule for jamming, which is kept apart from the code and its constants.
spec fn would_jam(signal: Signal, pitch: Int) -> Bool {
  signal.is_strong and pitch - 12_00 < signal.pitch < pitch + 12_00
}

// The signal that jams this voice worst, if any does.
pub fn Voice.jammer(self, heard: [Signal]) -> Signal? {
  claim (result is not none) == (any signal in heard { would_jam(signal, @pitch) })
  claim if result is some(worst) {
    heard.has(worst) and would_jam(worst, @pitch) and every signal in heard {
      if would_jam(signal, @pitch) {
        (worst.pitch - @pitch).abs() <= (signal.pitch - @pitch).abs()
      }
    }
  }

  heard.filter(signal => @is_jammed_by(signal)).min_by(signal => (signal.pitch - @pitch).abs())
}

// The voice one tick later. It chirps if it hears the fish that `calls_to` names.
pub fn Voice.after(self, heard: [Signal], whim: Whim, calls_to: Int? = none) -> Voice {
  claim never panics
  claim terminates
  claim result.range == @range
  claim if heard.is_empty() { result.pitch == @pitch and not result.is_chirping }
  claim result.is_chirping == (any signal in heard { calls_to == signal.sender })

  // A pitch slides, and never jumps.
  claim (result.pitch - @pitch).abs() <= slide_step

  // A fish leaves its note only if a strong signal is on it too.
  claim result.note == @note or any signal in heard {
    signal.is_strong and (signal.pitch - pitch_of(@note)).abs() <= 3_00
  }

  var next = Voice { ..self, is_chirping: heard.any(signal => calls_to == signal.sender) }
  if heard.is_empty() { return next }

  next.choose_note(heard, whim)
  next.glide(next.aim(heard, whim))
  next
}

fn is_taken(note: Note, heard: [Signal]) -> Bool {
  heard.any(signal => signal.is_strong and (signal.pitch - pitch_of(note)).abs() <= margin)
}

fn Voice.nearest_clear_note(self, heard: [Signal]) -> Note? {
  claim if result is some(note) { @range.has_note(note) and not is_taken(note, heard) }

  notes: List<Note> = [@range.lowest, @range.lowest + 1, @range.highest]
  notes.filter(note => not is_taken(note, heard)).min_by(note => (pitch_of(note) - @pitch).abs())
}

// A fish that has to share its note soon leaves for a clear one. If there's none, it waits longer,
// and then tries its next note anyway, since whoever is there may have somewhere else to go.
fn Voice.choose_note(edit self, heard: [Signal], whim: Whim) {
  if not is_taken(@note, heard) {
    @patience = least_patience + whim
    return
  }

  clear = @nearest_clear_note(heard)
  if clear is not none { @patience -= eagerness } else if @is_on_note() { @patience -= 1 }
  if @patience > 0 { return }

  @note = clear else (if @note < @range.highest { @note + 1 } else { @range.lowest })

  // A newcomer outwaits the fish that it finds there. Otherwise it would only bounce back.
  @patience = 2 * least_patience + whim
}

// Where the pitch is heading. While a fish shares a note, it leans away from the other, and the two
// throb.
fn Voice.aim(self, heard: [Signal], whim: Whim) -> Int {
  claim @range.holds(result)

  center = pitch_of(@note)
  if @is_on_note() and @jammer(heard) is some(other) {
    leans_up = if other.pitch == @pitch { whim % 2 == 0 } else { @pitch > other.pitch }
    return if leans_up { center + margin } else { center - margin }
  }

  center + @accent
}

fn Voice.glide(edit self, aim: Int) {
  require @range.holds(aim)

  step = if @is_on_note() { lean_step } else { slide_step }
  @pitch = aim.clamp(@pitch - step, @pitch + step)
}

// Courting doesn't move a steady pitch, so the rules below hold for a courting fish too.
pub proof fn courts_in_tune(voice: Voice, heard: [Signal], whim: Whim, mate: Int) {
  spec courting = voice.after(heard, whim, calls_to: mate)
  spec single = voice.after(heard, whim)
  claim courting.pitch == single.pitch and courting.note == single.note
}

// A fish that keeps its note never leans toward the fish that jams it worst. It does lean away,
// until it's 3 Hz off that note.
pub proof fn leans_away(voice: Voice, heard: [Signal], whim: Whim) {
  spec next = voice.after(heard, whim)
  claim if voice.is_on_note() and next.note == voice.note and voice.jammer(heard) is some(other) {
    (next.pitch - other.pitch).abs() >= (voice.pitch - other.pitch).abs()
      and (next.pitch != voice.pitch or (voice.pitch - pitch_of(voice.note)).abs() == 3_00)
  }
}

// A fish that's out of tune and unjammed heads for its note, as long as it hears anyone.
pub proof fn tunes_up(voice: Voice, heard: [Signal], whim: Whim) {
  require not heard.is_empty() and not voice.is_in_tune() and voice.jammer(heard) is none

  spec next = voice.after(heard, whim)
  spec aim = pitch_of(next.note) + voice.accent
  claim next.note != voice.note or (next.pitch - aim).abs() < (voice.pitch - aim).abs()
}

// A fish that's in tune, and that nobody jams, is left in peace.
pub proof fn stays_put(voice: Voice, heard: [Signal], whim: Whim) {
  require voice.is_in_tune()
  require every signal in heard { not voice.is_jammed_by(signal) }
  claim voice.after(heard, whim).pitch == voice.pitch
}
