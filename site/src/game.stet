// The tank that's on the page, and the fish that's chosen in it. Only this file changes them.
import widgets/toasts
import ./calls { Call }
import ./describe
import ./fish { Fish }
import ./gift { Gift }
import ./hearing
import ./layout { Piece }
import ./offer { Offer }
import ./point { Point }
import ./questions
import ./record_book
import ./refusal { Refusal }
import ./rounds { Rounds }
import ./saving { Occasion }
import ./tank { Tank }

var rounds = Rounds(saving.saved_tank else new_tank())
pub live tank: Tank = @rounds.on_show()

// These are none at home.
pub live call = @rounds.visit?.call
pub live changes = @rounds.visit?.changes
pub live score = @rounds.visit?.score

// Murky water hides all that tells a pitch, a range, a jam or who went hungry.
pub live is_murky = @rounds.visit is some(visit) and not visit.is_cleared

// There are two ways for another tank to be on show, and each of these is sure to notice only one.
//
// `identity` changes when a new tank replaces the keeper's own, from this tab or another. Use it
// for what's about one particular fish, whose id the new tank will use again.
//
// `trip` changes whenever the keeper goes out, starts a call again or comes home. Use it for what
// carries on into a new tank at home, as a drag or a tone does, but mustn't be taken on a call.
pub live identity = @tank.identity()
pub var trip = 0

// The fish that the keeper is looking at.
pub var chosen_id: Int? = none
pub live chosen: Fish? = @tank.school.first_where(fish => @chosen_id == fish.id)

// The tank changes with every tick, and its layout seldom does. What follows this is redrawn less.
pub live layout = @tank.layout
pub live jams = hearing.jams(@tank.school, @layout)

fn new_tank() -> Tank { Tank(seed: Random.below(1_000_000_000)) }

// Puts another tab's save in place of the keeper's own tank.
pub fn take_up(saved: Tank) {
  @rounds.take_up(saved)
  questions.follow_tank()
}

// A claim in app.stet lets only the clock call this.
pub fn tick() {
  goal = copy @rounds.home.goal
  was_solved = @rounds.visit?.score is not none
  @rounds.tick()
  if not was_solved and @rounds.visit is some(visit) and visit.score is some(score) {
    record_book.enter(visit.call, score)
  }

  save_if_due(:tick)
  if @rounds.home.goal != goal {
    toasts.show(describe.success(@rounds.home), kind: :success, duration: 9s)
  }
}

// Makes one of the keeper's changes, or says why it can't be made.
fn tend(change: fn(edit Rounds) fails Refusal) {
  before = copy @rounds.home
  change(edit @rounds) catch refusal { return toasts.show(refusal.reason, kind: :warning) }
  save_if_due(:tending(before))
}

fn tend_home(change: fn(edit Tank) fails Refusal) { tend(it => it.at_home(change)) }

fn save_if_due(occasion: Occasion) {
  if saving.is_due(@rounds, occasion) { saving.save(@rounds.home) }
}

// Starts a call afresh, or with none, goes home.
pub fn go_to(wanted: Call?) {
  @rounds.go_to(wanted)
  @trip += 1
  @chosen_id = none
  questions.cancel_swap()
}

pub fn clear_water() { @rounds.clear_water() }
pub fn choose(id: Int?) { @chosen_id = id }
pub fn serve_dinner() { tend(it => it.serve_dinner()) }
pub fn move(piece: Piece, place: Point) { tend(it => it.move(piece, place)) }
pub fn hang_shelter() { tend_home(it => it.hang_shelter()) }
pub fn hang_feeder() { tend_home(it => it.hang_feeder()) }
pub fn pair(first: Int, second: Int) { tend_home(it => it.pair(first, second)) }
pub fn part(id: Int) { tend_home(it => it.part(id)) }

// The keeper comes to these by way of questions.stet.
pub fn rehome(id: Int, shelter: Int) { tend(it => it.rehome(id, shelter)) }
pub fn swap(offer: Offer, partner: Int) { tend(it => it.swap(offer, partner)) }
pub fn give_away(gift: Gift) { tend_home((edit home) => gift.accept(edit home)) }

pub fn start_over() {
  tend_home((edit home) => home = new_tank())
  @chosen_id = none
}
