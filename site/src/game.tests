import random { Rng }
import shading { vec2 }
import ./helpers { after_first_gale }
import ./island/strokes { Stroke }
import ./report { Report, Standing }

test "after a challenge, free play begins afresh, and its first picture takes 3,256 beats" {
  set_time_limit(3m)
  var played = Game()
  played.obey(:pick(:lost_bridge, Plan()))
  played.obey(:free_play)
  for request in [Request.clear, :start, :skip, :try_again] { played.obey(request) }
  while played.world().phase != :festival { played.step(0.25, :gallop) }
  expect played.world().beats == 3256 and played.world().picture == :king
}

test "in free play, a Start just after the first gale builds nothing, and changes no score" {
  set_time_limit(3m)
  var played = Game.free(after_first_gale())
  played.obey(:start)
  expect played.world().town.lanes.all().size == 3569
  while played.world().phase != :festival { played.step(0.25, :gallop) }
  expect played.world().beats == 3256
}

fn random_request(edit rng: Rng) -> Request {
  ends = List.filled_by(2, _ => vec2(F32(rng.between(-45, 45)), F32(rng.between(-25, 25))))
  stroke = Stroke { from: ends[0], to: ends[rng.below(2)] }
  match rng.below(20) {
    0 => :clear
    1 | 2 => :start
    3 => :skip
    4 => :try_again
    5 => :order(:gale)
    6 => :order(:gust(stroke))
    7 => :order(:follow(stroke.to))
    8 | 9 => :order(:cut(stroke))
    10..=12 => :order(:undo)
    13..=15 => :order(:release)
    else => :order(:draw(stroke))
  }
}

test "through any meddling in a challenge, the purse and the new lanes come to thirty" {
  set_time_limit(5m)
  challenge = each(Challenge.all)
  var played = Game(), rng = random.new(Int(challenge)), purses = Set<Int>()
  setup = challenge.setup(played.world().isle)
  played.obey(:pick(challenge, Plan()))
  for _ in 0..150 {
    played.obey(random_request(edit rng))
    played.step(0.25, Tempo.all[rng.below(4)])
    if edit played is :challenge(attempt) {
      for _ in 0..40 { attempt.hurry() }
    }

    standing = Standing.of(played) else panic("the challenge was left")
    new_lanes = played.world().town.lanes.all().count(lane => not setup.lanes.join(lane.a, lane.b))
    expect standing.purse + new_lanes == 30 and new_lanes <= 30
    expect standing.stage == :planning or played.world().gap is none
    expect standing.stage != :planning or played.world().town.hats == setup.hats
    expect (standing.score is not none) == Report.of(played).headline.starts_with("Every hat")
    purses.add(standing.purse)
  }

  expect purses.size > 2
}
