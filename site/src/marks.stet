// What's drawn over the tank to explain it: who eats where, who hears whom, and who is jammed.
import ./chord { in_hertz }
import ./color { hue_of }
import ./fish { Fish }
import ./furniture { name_place }
import ./game
import ./grip { Grip }
import ./hearing { Jam, signals_at }
import ./labels { Room, Spot, spread }
import ./layout { radius }
import ./mix { earshot }
import ./point { Point }
import ./seating

// The screens on which marks.css and furniture.css make the text larger, since the tank is small.
const small_tank = "(max-width: 600px), (any-pointer: coarse) and (max-height: 450px)"

// A trail leads from each shelter to its feeder, and a red one joins feeders that are too close.
pub view Trails() {
  live feeders = game.layout.feeders

  for shelter, place in game.layout.shelters key shelter {
    <path class="trail" d={between(place, @feeders[game.layout.feeder_for(shelter)])}/>
  }
  for feeder, place in @feeders key feeder {
    for other in 0..feeder {
      if not game.is_murky and seating.overhears(feeder, other, game.layout) {
        <path class="trail overheard" d={between(place, @feeders[other])}/>
      }
    }
  }
}

// The line from the edge of one piece to the edge of another.
fn between(from: Point, to: Point) -> Text {
  inset = (to - from).limited_to(radius)
  line(from + inset, to - inset)
}

pub fn line(from: Point, to: Point) -> Text {
  "M {from.x.to_fixed(0)} {from.y.to_fixed(0)} L {to.x.to_fixed(0)} {to.y.to_fixed(0)}"
}

// A thread runs to the chosen fish from each one that it hears.
pub view Senses(fish: Fish) {
  for signal in signals_at(fish, game.tank.school, game.layout) key signal.sender {
    sender = game.tank.fish(signal.sender) else continue
    <path
      class="thread pitched"
      class.strong={signal.is_strong}
      style.--hue={hue_of(signal.pitch)}
      d={line(sender.body.place, fish.body.place)}
    />
  }
}

// Rings mark each pair that throb, and a label gives the rate.
pub view Throbs() {
  var is_phone = false

  // These fit "11.9 Hz" and a name, at the two sizes that marks.css gives them.
  live room = if @is_phone {
    Room { width: 124, height: 38 }
  } else {
    Room { width: 72, height: 22 }
  }

  live names = game.layout.feeders.map(feeder => Spot.at(name_place(feeder)))
    + (if game.chosen is some(fish) { [Spot.at(tag_place(fish))] } else { [] })
  live spots = spread(game.jams.map(jam => spot_above(jam)), @names, @room)

  task follow_window {
    loop {
      @is_phone = Window.matches_media(small_tank)
      await Window.wait_for(["resize"])
    }
  }

  for jam in game.jams key (jam.first.id, jam.second.id) { <Rings jam={jam}/> }
  for at, jam in game.jams key at {
    spot = @spots[at] else continue
    <text class="beat" x={spot.x} y={spot.y}>"{in_hertz(jam.beat()).to_fixed(1)} Hz"</text>
  }
}

fn spot_above(jam: Jam) -> Spot {
  (first, second) = (jam.first.body.place, jam.second.body.place)
  Spot.at(Point { x: (first.x + second.x) / 2.0, y: min(first.y, second.y) - 36.0 })
}

// They pulse at about the rate that the pair throb.
view Rings(jam: Jam) {
  live beat = in_hertz(jam.beat())

  <g class="throb" style.animation-duration="{1.0 / max(@beat.round(), 1.0)}s">
    for side, place in [jam.first.body.place, jam.second.body.place] key side {
      <circle cx={place.x} cy={place.y} r="15"/>
      <circle cx={place.x} cy={place.y} r="22" stroke-opacity="0.45"/>
    }
  </g>
}

fn tag_place(fish: Fish) -> Point { fish.body.place + Point { y: 5.0 } }

pub view NameTag(fish: Fish) {
  <text class="name-tag" x={tag_place(fish).x} y={tag_place(fish).y}>{fish.name()}</text>
}

// A fish isn't lifted out of the water. It's shown the way, and swims there when it's let go.
pub view Lead(grip: Grip) {
  if grip.is_dragging and grip.held is :fish(id) and game.tank.fish(id) is some(fish) {
    <path class="lead" d={line(fish.body.place, grip.place)}/>
    <circle class="lure" cx={grip.place.x} cy={grip.place.y} r="7"/>
    if grip.rehoming(game.layout) is some((_, shelter)) and shelter != fish.home {
      place = game.layout.shelters[shelter]
      <circle
        class="welcome"
        class.full={not game.tank.has_berth(shelter)}
        cx={place.x}
        cy={place.y}
        r={radius + 6.0}
      />
    }
  }
}

// The water dims, apart from where the keeper is listening.
pub view Ear(place: Point) {
  <g class="ear" transform="translate({place.x.to_fixed(0)} {place.y.to_fixed(0)})">
    <radialGradient id="hush" gradientUnits="userSpaceOnUse" cx="0" cy="0" r="230">
      <stop offset="0.4" stop-color="#02080f" stop-opacity="0"/>
      <stop offset="1" stop-color="#02080f" stop-opacity="0.62"/>
    </radialGradient>
    <circle r="2400" fill="url(#hush)"/>
    <circle class="earshot" r={earshot}/>
  </g>
}

// Four corners frame the fish that's singled out. They go by its place alone, so they tell nothing
// in murky water.
pub view Brackets(place: Point) {
  <g class="brackets" transform="translate({place.x.to_fixed(1)} {place.y.to_fixed(1)})">
    <path d="M -62 -9 v -12 h 18 M 62 -9 v -12 h -18 M -62 9 v 12 h 18 M 62 9 v 12 h -18"/>
  </g>
}
