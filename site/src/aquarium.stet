// The picture of the tank.
import ./ear
import ./fish_picture { FishPicture }
import ./footing
import ./furniture { Feeder, FeederName, Hanging, Shelter }
import ./game
import ./hand
import ./keyboard
import ./layout { height, width }
import ./marks
import ./scenery

fn press(event: PointerEvent) {
  if not hand.heeds(event) { return }

  // Otherwise an arrow could move a piece that was ringed before the press.
  keyboard.drop_focus()

  // This comes before taking hold, which can open a card and so lengthen the page.
  footing.measure()
  hand.take_hold(event, fish_picture.touched_by(event))
}

pub view Aquarium() {
  live is_night = game.tank.calendar.is_night()
  live seconds = game.tank.calendar.seconds()

  <svg
    class="aquarium"
    viewBox="0 0 {width} {height}"
    role="group"
    aria-label="The tank"
    on.pointerdown={press(event)}
    on.pointermove={hand.move(event)}
    on.pointerup={hand.release(event)}
    on.pointercancel={hand.cancel(event)}
  >
    <scenery.Backdrop is_night={@is_night} is_murky={game.is_murky}/>
    <marks.Trails/>
    for index, place in game.layout.shelters key index {
      <Hanging piece={:shelter(index)} place={place}>
        <Shelter index={index} place={place}/>
      </Hanging>
    }
    for index, place in game.layout.feeders key index {
      <Hanging piece={:feeder(index)} place={place}>
        <Feeder index={index} place={place} is_serving={@is_night}/>
      </Hanging>
    }
    if not game.is_murky and game.chosen is some(fish) { <marks.Senses fish={fish}/> }
    for fish in game.tank.school {
      <FishPicture
        fish={fish}
        seconds={@seconds}
        is_courting={game.tank.is_courting(fish.id)}
        is_murky={game.is_murky}
      />
    }
    if not game.is_murky { <marks.Throbs/> }
    if game.chosen is some(fish) {
      if ear.is_singling_out { <marks.Brackets place={fish.body.place}/> }
      <marks.NameTag fish={fish}/>
    }
    for index, place in game.layout.feeders key index {
      <FeederName index={index} place={place}/>
    }
    if hand.grip is some(grip) { <marks.Lead grip={grip}/> }
    if ear.focus is :near(place) { <marks.Ear place={place}/> }
  </svg>
}
