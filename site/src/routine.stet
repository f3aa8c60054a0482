// Where each fish wants to be: in its berth by day, and round its feeder at night.
import math { tau }
import ./body { Pose }
import ./calendar { Calendar }
import ./fish { Fish }
import ./layout { Layout, berth_depth, dining_ring, radius }
import ./point { Point }
import ./seating

pub fn pose_for(fish: Fish, school: [Fish], layout: Layout, calendar: Calendar) -> Pose {
  if calendar.is_night() {
    feeder = layout.feeder_for(fish.home)
    diners = seating.diners_at(feeder, school, layout)
    dining(fish, diners, layout.feeders[feeder], calendar.seconds())
  } else {
    roommates = school.filter(other => other.home == fish.home)
    resting(fish, roommates, layout.shelters[fish.home], calendar.seconds())
  }
}

pub fn is_at_feeder(fish: Fish, layout: Layout) -> Bool {
  fish.body.place.distance_to(layout.feeders[layout.feeder_for(fish.home)]) <= radius + 10.0
}

// Roommates lie one above another, head to tail, and rock gently back and forth.
fn resting(fish: Fish, roommates: [Fish], shelter: Point, seconds: F64) -> Pose {
  berth = roommates.count(other => other.id < fish.id)
  depth = berth_depth(berth, roommates.size)
  sway = seconds * 0.7 + F64(fish.id) * 2.1
  Pose {
    place: shelter + Point { x: 9.0 * sway.sin(), y: depth + 2.0 * (sway * 1.3).cos() },
    gaze: Point { x: if berth % 2 == 0 { 1.0 } else { -1.0 } },
  }
}

// Diners circle the food with their heads in. One that's blurred casts about, facing away.
fn dining(fish: Fish, diners: [Fish], feeder: Point, seconds: F64) -> Pose {
  seat = F64(diners.count(other => other.id < fish.id)) / F64(diners.size)
  angle = seat * tau + seconds * 0.12
  outward = Point { x: angle.cos(), y: angle.sin() }
  if fish.clear_ticks > 0 {
    nibble = if fish.has_found_food() { 3.0 * (seconds * 5.0 + seat * tau).sin() } else { 8.0 }
    inward = Point { x: -0.6 * outward.x.sign(), y: -outward.y }
    return Pose { place: feeder + outward * (60.0 + nibble), gaze: inward }
  }

  casting = (seconds * 1.6 + F64(fish.id)).sin()
  Pose {
    place: feeder + outward * dining_ring,
    gaze: Point { x: outward.x.sign(), y: 0.6 * casting },
  }
}
