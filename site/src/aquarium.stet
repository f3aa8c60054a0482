// The picture of the tank.
import ./fish_picture { FishPicture }
import ./furniture { Feeder, Shelter }
import ./game
import ./layout { height, width }
import ./scenery

pub view Aquarium() {
  live is_night = game.tank.calendar.is_night()
  live seconds = game.tank.calendar.seconds()

  <svg class="aquarium" viewBox="0 0 {width} {height}" role="group" aria-label="The tank">
    <scenery.Backdrop is_night={@is_night}/>
    for index, place in game.furniture.shelters key index { <Shelter index={index} place={place}/> }
    for index, place in game.furniture.feeders key index {
      <Feeder index={index} place={place} is_serving={@is_night}/>
    }
    for fish in game.tank.school { <FishPicture fish={fish} seconds={@seconds}/> }
  </svg>
}
