import json { Json }
import ./body { Body }
import ./courtship { Pair }
import ./point { Point }
import ./range { Range }
import ./voice { Accent, Voice, highest_accent, lowest_accent, ticks_a_second }

// A fish has its dinner if it ends the night with this many clear ticks in a row at its feeder.
pub const ticks_to_find_food = 3 * ticks_a_second

// An id picks among only the lowest thirteen of the twenty accents, which were once all that there
// were. Picking among more would retune the founders and every call's fish. The rest are spares.
const usual_accents = 13

// This has no factor in common with thirteen, so thirteen ids in a row all pick different accents.
const accent_stride = 5

const names: List<Text> = [
  "Ada", "Bo", "Cleo", "Dov", "Edie", "Finn", "Gus", "Hana", "Ivo", "Juno", "Kit", "Lulu", "Milo",
  "Nell", "Otto", "Pia", "Quill", "Rex", "Suki", "Theo", "Uma", "Volta", "Watt", "Xia", "Yara",
  "Zed", "Amp", "Bea", "Coco", "Dot", "Ezra", "Faye", "Gil", "Hugo", "Iris", "Jules", "Koa", "Leo",
  "Mina", "Noor", "Ohm", "Pip", "Quin", "Rosa", "Sol", "Tess", "Ugo", "Vera", "Wren", "Xavi",
  "Yuki", "Zia",
]

// How the last night went for a fish. A new one hasn't had a night yet.
pub type Appetite = new | fed | hungry
pub Appetite is Json

pub data Fish {
  key id: Size,
  voice: Voice,
  body: Body,
  home: Size,
  appetite: Appetite = :new,
  clear_ticks: Int = 0,
  parents: Pair? = none,
  // A fry grows up with its first dinner.
  is_fry: Bool = false,
}

pub Fish is Json

// `school` has the fish that it's joining.
pub fn Fish.new(id: Size, range: Range, home: Size, place: Point, school: [Fish] = []) -> Fish {
  claim result.id == id and result.home == home and result.voice.range == range
  claim every other in school { other.voice.accent != result.voice.accent }

  voice = Voice(range, accent_for(id, school), starts_higher: id % 2 == 1)
  Fish { id, voice, body: Body { place }, home }
}

// Ids spread the accents out. If this one's is taken, it gets the first that's free.
fn accent_for(id: Size, school: [Fish]) -> Accent {
  usual = lowest_accent + id * accent_stride % usual_accents
  if school.all(fish => fish.voice.accent != usual) { return usual }
  for accent in lowest_accent..=highest_accent {
    if school.all(fish => fish.voice.accent != accent) { return accent }
  }

  panic("a tank that has a berth has fewer than twenty fish")
}

// Once the names run out they come round again, with a number.
pub fn name_of(id: Size) -> Text {
  (name, round) = (names[id % names.size], id / names.size + 1)
  if round == 1 { name } else { "{name} {round}" }
}

pub fn Fish.name(self) -> Text { name_of(@id) }
pub fn Fish.has_found_food(self) -> Bool { @clear_ticks >= ticks_to_find_food }

pub fn Fish.at_dawn(self) -> Fish {
  if @has_found_food() {
    Fish { ..self, appetite: :fed, is_fry: false }
  } else {
    Fish { ..self, appetite: :hungry }
  }
}

expect [0, 25, 52, 105].map(id => name_of(id)) == ["Ada", "Zed", "Ada 2", "Bo 3"]
