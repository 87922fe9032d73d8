// What the page is playing: free play, or one of the challenges.
import ./challenge/attempt { Attempt }
import ./challenge/challenges { Challenge }
import ./challenge/plan { Plan }
import ./free_play { FreePlay }
import ./orders { Order }
import ./world/world { Tempo, World }

// What the player can ask for. The last four only mean something in a challenge.
pub type Request =
  | order(Order)
  | free_play
  | pick(Challenge, Plan)
  | clear
  | start
  | skip
  | try_again

pub type Game = free(FreePlay) | challenge(Attempt)

pub fn Game.new() -> Game { :free(FreePlay(1)) }

pub fn Game.world(self) -> read World {
  match self {
    :free(free) => free.world
    :challenge(attempt) => attempt.world
  }
}

pub fn Game.obey(edit self, request: Request) {
  claim before FreePlay.obey(_, order) { request is :order(given) and identical(given, order) }

  if request is :free_play { self = Game() }
  if request is :pick(challenge, plan) { self = :challenge(Attempt(challenge, plan: plan)) }
  match edit self {
    :free(free) => if request is :order(order) { free.obey(order) }
    :challenge(attempt) => match request {
      :order(order) => attempt.obey(order)
      :clear => attempt.clear()
      :start => attempt.start()
      :skip => attempt.skip()
      :try_again => attempt.try_again()
      :free_play | :pick(_, _) => {}
    }
  }
}

pub fn Game.step(edit self, seconds: F32, tempo: Tempo) {
  match edit self {
    :free(free) => free.step(seconds, tempo)
    :challenge(attempt) => attempt.step(seconds, tempo)
  }
}

pub fn Game.can_undo(self) -> Bool {
  match self {
    :free(free) => free.can_undo()
    :challenge(attempt) => attempt.can_undo()
  }
}

pub fn Game.can_start(self) -> Bool { self is :challenge(attempt) and attempt.can_start() }
