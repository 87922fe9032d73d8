// The proof that every hat gets home on the page. While the player gives no orders, all that the
// page does to the world is to call `FreePlay.step` on each frame, as `watch` does here.
import ./challenge/attempt { Attempt }
import ./flight { gale_seconds }
import ./free_play { FreePlay }
import ./rules/homecoming { is_headed_home }
import ./rules/walks { can_walk, connect_everyone }
import ./world/world { Tempo, World, longest_frame }

// A frame that isn't paused, on a screen that shows up to 1,000 a second.
pub data Frame { seconds: F32, tempo: Tempo }
  where 0.001 <= seconds <= longest_frame and tempo != :paused

// Gives no orders, until the town holds a festival or stalls, or the frames run out.
pub fn watch(edit free: FreePlay, frames: [Frame]) {
  spec before = old free.world
  spec square = before.town.population() * before.town.population()
  spec is_long_enough = frames.size > (square + 8) * 1024

  proved require free.world.phase == :gale or free.world.is_sorting()
  claim if is_long_enough and connect_everyone(before.town.lanes) {
    free.world.town.hats.are_all_home() and free.world.phase == :festival
  }

  claim free.world.beats - before.beats <= square

  // Even in a town that's in pieces, each hat that has a way home gets there.
  claim every hat, wearer in before.town.hats.wearer_of {
    if is_long_enough and can_walk(before.town.lanes, wearer, hat) {
      free.world.town.hats.worn_by[hat] == hat
    }
  }

  prove every hat, wearer in before.town.hats.wearer_of {
    if can_walk(before.town.lanes, wearer, hat) { before.town.goal.wearer_of[hat] == hat }
  } by {
    is_headed_home(before.town, hat)
  }

  for shown, frame in frames {
    invariant free.world.keeps_its_course(before)
      and (free.world.phase == :gale or free.world.is_sorting())
    invariant free.world.town.work_left() + free.world.beats - before.beats <= square
    invariant frames_left(free.world) + shown <= (square + 8) * 1024

    show(edit free, frame)
    if free.world.phase is :festival | :stalled { return }
  }
}

fn show(edit free: FreePlay, frame: Frame) {
  proved require free.world.phase == :gale or free.world.is_sorting()
  claim free.world.keeps_its_course(old free.world)
  claim free.world.town.work_left() + free.world.beats
    <= (old free.world.town).work_left() + old free.world.beats
  claim match free.world.phase {
    :calm => false
    :gale | :sorting => frames_left(free.world) < frames_left(old free.world)
    :stalled => free.world.town.is_at_rest() and not free.world.town.hats.are_all_home()
    :festival => free.world.town.is_at_rest()
  }

  spec gain = frame.seconds * frame.tempo.beats_a_second
  prove 0.001 <= gain <= 10
  prove free.world.progress + gain < 1 or (free.world.progress + gain).to_int_clamped() > 0
  free.step(frame.seconds, frame.tempo)
  proof gains_a_tick(old free.world.progress, gain, free.world.progress)
  proof gains_a_tick(old free.world.phase_seconds, frame.seconds, free.world.phase_seconds)
}

// Gives no orders in a challenge, until its run is finished or the frames run out.
pub fn watch_run(edit attempt: Attempt, frames: [Frame]) {
  spec square = (old attempt).world.town.population() * (old attempt).world.town.population()

  proved require attempt.can_skip()
  claim if frames.size > (square + 8) * 1024 {
    attempt.stage == :finished and attempt.world.town.hats.are_all_home()
  }

  for shown, frame in frames {
    invariant attempt.can_skip() and frames_left(attempt.world) + shown <= (square + 8) * 1024

    show_run(edit attempt, frame)
    if attempt.stage == :finished { return }
  }
}

fn show_run(edit attempt: Attempt, frame: Frame) {
  spec before = old attempt.world

  proved require attempt.can_skip()
  claim attempt.stage == :finished
    or (attempt.can_skip() and frames_left(attempt.world) < frames_left(before))

  spec gain = frame.seconds * frame.tempo.beats_a_second
  prove 0.001 <= gain <= 10
  prove before.progress + gain < 1 or (before.progress + gain).to_int_clamped() > 0
  attempt.step(frame.seconds, frame.tempo)
  proof gains_a_tick(before.progress, gain, attempt.world.progress)
}

// Each frame gets through at least one tick of a gale or of a beat.
spec fn frames_left(world: World) -> Int {
  claim 0 <= result <= (world.town.work_left() + 8) * 1024

  wait = if world.phase == :gale {
    8 * 1024 - ticks(world.phase_seconds)
  } else {
    1024 - min(ticks(world.progress), 1023)
  }

  world.town.work_left() * 1024 + wait
}

// A second or a beat has 1,024 ticks.
spec fn ticks(amount: F32) -> Int { (amount * 1024).to_int_clamped(0, 6 * 1024) }

// Rounding can't swallow a frame's time.
proof fn gains_a_tick(before: F32, gain: F32, after: F32) {
  claim if 0 <= before and 0.001 <= gain <= 10 and after == before + gain and after < gale_seconds {
    ticks(before) < ticks(after) and (after >= 1 or ticks(after) < 1024)
  }
}
