// The tank that's on the page. Only this file changes it.
import storage
import widgets/dialog
import widgets/toasts
import ./calls { Call }
import ./describe
import ./fish { Fish, name_of }
import ./gift { Gift }
import ./hearing
import ./layout { Piece }
import ./offer { Offer }
import ./point { Point }
import ./records { Records }
import ./refusal { Refusal }
import ./rounds { Rounds }
import ./score { Score }
import ./tank { Tank }
import ./voice { ticks_a_second }

const tick_ms = 1000.0 / F64(ticks_a_second)

// A hidden tab gets no frames, so a longer gap than this counts as only this long.
const longest_frame_ms = 250.0

// When another tab saves the tank, this one takes that up, so that neither undoes the other's work.
live saved = storage.slot<Tank?>("tank", none, on.outside_change: take_up_saved())

// Such a save may be a later release's, so it's left alone until the keeper changes this tank.
pub live is_save_unreadable = @saved.is_unreadable

// These are saved apart from the tank, so that they outlast it.
live saved_records = storage.slot("calls", Records())
pub live records = @saved_records.value
pub live are_records_unreadable = @saved_records.is_unreadable

var rounds = Rounds(@saved.value else new_tank())
pub live tank: Tank = @rounds.on_show()

// These are none at home.
pub live call = @rounds.visit?.call
pub live changes = @rounds.visit?.changes
pub live score = @rounds.visit?.score

// Murky water hides all that tells a pitch, a range, a jam or who went hungry.
pub live is_murky = @rounds.visit is some(visit) and not visit.is_cleared

// There are two ways for another tank to be on show, and each of these is sure to notice only one.
//
// `identity` changes when a new tank replaces the keeper's own, from this tab or another. Use it
// for what's about one particular fish, whose id the new tank will use again.
//
// `trip` changes whenever the keeper goes out, starts a call again or comes home. Use it for what
// carries on into a new tank at home, as a drag or a tone does, but mustn't be taken on a call.
pub live identity = @tank.identity()
pub var trip = 0

// The fish that the keeper is looking at.
pub var chosen_id: Int? = none
pub live chosen: Fish? = @tank.school.first_where(fish => @chosen_id == fish.id)

// The swap that the keeper is being asked about.
pub var offer: Offer? = none

// The tank changes with every tick, and its layout seldom does. What follows this is redrawn less.
pub live furniture = @tank.layout
pub live jams = hearing.jams(@tank.school, @furniture)

fn new_tank() -> Tank { Tank(seed: Random.below(1_000_000_000)) }

fn take_up_saved() {
  @rounds.take_up(@saved.value else return)
  if edit @offer is some(open) { open.follow(@rounds.on_show()) }
}

task keep_time {
  var last_frame = await Window.next_frame(), owed_ms = 0.0
  loop {
    now = await Window.next_frame()
    owed_ms += min(now - last_frame, longest_frame_ms)
    last_frame = now

    // Rounding to the nearest tick keeps a 60 Hz screen at one tick for each frame.
    while owed_ms >= tick_ms / 2.0 {
      owed_ms -= tick_ms
      tick()
    }
  }
}

fn tick() {
  goal = copy @rounds.home.goal
  was_solved = @rounds.visit?.score is not none
  @rounds.tick()
  if not was_solved and @rounds.visit is some(visit) and visit.score is some(score) {
    enter_record(visit.call, score)
  }

  if @rounds.home.calendar.is_dawn() and not @is_save_unreadable { save() }
  if @rounds.home.goal != goal {
    toasts.show(describe.success(@rounds.home), kind: :success, duration: 9s)
  }
}

// This starts from the newest save, where another tab may have put a better result.
fn enter_record(solved: Call, result: Score) {
  @saved_records.change(it => it.enter(solved, result))
}

// On a call, even saving home as it stands could undo another tab's work.
fn save() {
  if @rounds.visit is none { @saved.set(@rounds.home) }
}

// Makes one of the keeper's changes and saves what that alters, or says why it can't be made.
fn tend(change: fn(edit Rounds) fails Refusal) {
  before = copy @rounds.home
  change(edit @rounds) catch refusal { return toasts.show(refusal.reason, kind: :warning) }
  if @rounds.home != before { save() }
}

fn tend_home(change: fn(edit Tank) fails Refusal) { tend(it => it.at_home(change)) }

// Starts a call afresh, or with none, goes home.
pub fn go_to(wanted: Call?) {
  @rounds.go_to(wanted)
  @trip += 1
  @chosen_id = none
  @offer = none
}

pub fn clear_water() { @rounds.clear_water() }
pub fn choose(id: Int?) { @chosen_id = id }
pub fn serve_dinner() { tend(it => it.serve_dinner()) }
pub fn move(piece: Piece, place: Point) { tend(it => it.move(piece, place)) }
pub fn hang_shelter() { tend_home(it => it.hang_shelter()) }
pub fn hang_feeder() { tend_home(it => it.hang_feeder()) }
pub fn pair(first: Int, second: Int) { tend_home(it => it.pair(first, second)) }
pub fn part(id: Int) { tend_home(it => it.part(id)) }

// If the shelter is full, this only asks who is to trade homes with the fish.
pub fn rehome(id: Int, shelter: Int) {
  @offer = Offer.of(@tank, id, shelter)
  if @offer is none { tend(it => it.rehome(id, shelter)) }
}

pub fn swap_with(partner: Int) {
  answered = @offer.take() else return
  tend(it => it.swap(answered, partner))
}

pub fn cancel_swap() { @offer = none }

pub action ask_to_give_away(id: Size) {
  skip if running

  gift = Gift.of(@tank, id)
  question = "Give {name_of(id)} away?"
  detail = "It goes to a friend's tank, and won't come back."
  if await dialog.confirm(question, detail, accept: "Give away", is_destructive: true) {
    // A tab that slept while the question was open may have missed a save.
    @saved.read_again()
    tend_home((edit home) => gift.accept(edit home))
  }
}

pub action ask_to_start_over() {
  skip if running

  detail = "Your fish and your goals will be lost."
  if await dialog.confirm("Start a new tank?", detail, accept: "Start over", is_destructive: true) {
    tend_home((edit home) => home = new_tank())
    @chosen_id = none
  }
}
