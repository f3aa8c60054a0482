import random
import ./chord { letter_of }

fn voice_of(lowest: Note, highest: Note) -> Voice { Voice(Range { lowest, highest }, 0) }

fn signal_at(pitch: Int, is_strong: Bool = true) -> Signal {
  Signal { sender: 9, pitch, is_strong }
}

fn listening(take voice: Voice, heard: [Signal], ticks: Int) -> Voice {
  for _ in 0..ticks { voice = voice.after(heard, 0) }
  voice
}

// Lets the voices hear each other strongly for a while.
fn together(take voices: List<Voice>, seconds: Int, seed: Int) -> List<Voice> {
  var rng = random.new(seed)
  for _ in 0..seconds * ticks_a_second {
    signals = List.filled_by(voices.size, i => Signal { ..signal_at(voices[i].pitch), sender: i })
    for i in 0..voices.size {
      heard = signals.filter(signal => signal.sender != i)
      voices[i] = voices[i].after(heard, rng.below(least_patience))
    }
  }

  voices
}

fn letters(voices: [Voice]) -> Text {
  voices.sorted_by(voice => voice.pitch).map(voice => letter_of(voice.note)).join("")
}

test "a jammed fish leans away, and then slides to a clear note" {
  neighbor = [signal_at(265_00)]
  expect listening(voice_of(2, 3), neighbor, 40).pitch == 261_00
  expect listening(voice_of(2, 3), neighbor, 260).pitch == 330_00
}

test "a faint signal doesn't jam, but a fish can tune by it" {
  leaning = listening(voice_of(2, 3), [signal_at(265_00)], 40)
  expect listening(leaning, [signal_at(265_00, is_strong: false)], 600).pitch == 264_00
}

test "a fish that hears nothing holds its pitch, even between notes" {
  sliding = listening(voice_of(2, 3), [signal_at(265_00)], 160)
  expect 280_00 < sliding.pitch < 320_00
  expect listening(sliding, [], 600).pitch == sliding.pitch
}

test "jamming ends at 12 Hz" {
  expect voice_of(2, 3).is_jammed_by(signal_at(275_99))
  expect not voice_of(2, 3).is_jammed_by(signal_at(276_00))
}

test "identical twins part, and each takes a note" {
  twins = together([voice_of(2, 3), voice_of(2, 3)], 15, seed: each(0..20))
  expect twins.map(voice => voice.pitch).sorted() == [264_00, 330_00]
}

test "two fish on one note throb six times a second" {
  low = listening(voice_of(2, 3), [signal_at(264_01)], 30)
  high = listening(voice_of(2, 3), [signal_at(263_99)], 30)
  expect high.pitch - low.pitch == 6 * hertz
}

test "a cornered fish nudges a row of neighbors up the chord" {
  row: List<Voice> = [voice_of(0, 1), voice_of(0, 1), voice_of(1, 2), voice_of(2, 3)]
  expect letters(together(row, 40, seed: each(0..20))) == "FACE"
}

test "a fish chirps only when it hears the one that it calls to" {
  voice = voice_of(2, 3)
  expect voice.after([signal_at(396_00)], 0, calls_to: 9).sounding() == 330_00
  expect voice.after([signal_at(396_00)], 0, calls_to: 8).sounding() == 264_00
  expect voice.after([], 0, calls_to: 9).sounding() == 264_00
}
