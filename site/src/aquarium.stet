// The picture of the tank.
import ./fish_picture { FishPicture }
import ./furniture { Feeder, Shelter }
import ./game
import ./layout { height, width }
import ./marks
import ./scenery

pub view Aquarium() {
  live is_night = game.tank.calendar.is_night()
  live seconds = game.tank.calendar.seconds()

  <svg class="aquarium" viewBox="0 0 {width} {height}" role="group" aria-label="The tank">
    <scenery.Backdrop is_night={@is_night}/>
    <marks.Trails/>
    for index, place in game.furniture.shelters key index { <Shelter index={index} place={place}/> }
    for index, place in game.furniture.feeders key index {
      <Feeder index={index} place={place} is_serving={@is_night}/>
    }
    if game.chosen is some(fish) { <marks.Senses fish={fish}/> }
    for fish in game.tank.school { <FishPicture fish={fish} seconds={@seconds}/> }
    for jam in game.jams key (jam.first.id, jam.second.id) { <marks.Throb jam={jam}/> }
    if game.chosen is some(fish) { <marks.NameTag fish={fish}/> }
  </svg>
}
