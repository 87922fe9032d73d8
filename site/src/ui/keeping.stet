// Keeps the bests in the browser. Each challenge has its own entry, so damage to one spares the
// rest. They're in memory too, for when saving fails.
import json
import storage
import ../challenge/bests { Best, Bests }
import ../challenge/challenges { Challenge }
import ../challenge/plan { Plan }

const prefix = "best/"

// What became of the latest run that was finished.
pub type Verdict = new_best | unsaved_best | no_better

pub var kept = Bests()
pub var verdict = Verdict.no_better

live other_tabs = storage.watch(prefix, on.outside_change: take_in_all())

task load { take_in_all() }

fn key_of(challenge: Challenge) -> Text { prefix + challenge.name }

// Checking a plan takes a few frames' time, so one that's already known isn't checked again.
fn believe(text: Str, challenge: Challenge) -> Best? {
  if @kept.all.get(challenge) is some(best) and json.encode(best) == text { return best }
  Best.read(text, challenge)
}

fn take_in_all() {
  for challenge in Challenge.all { take_in(challenge) }
}

fn take_in(challenge: Challenge) {
  text = Storage.get(:local, key_of(challenge)) else return
  saved = believe(text, challenge) else return
  _ = @kept.offer(challenge, saved)

  // A browser has no lock, so of two tabs that save at once, the worse may have come last.
  if @kept.all.get(challenge)?.score != saved.score { _ = save(challenge) }
}

pub fn best_plan(challenge: Challenge) -> Plan {
  take_in(challenge)
  @kept.all.get(challenge)?.plan else Plan()
}

pub fn record(challenge: Challenge, run: Best) {
  take_in(challenge)
  is_new = @kept.offer(challenge, run)
  is_saved = save(challenge)
  @verdict = if not is_new { :no_better } else if is_saved { :new_best } else { :unsaved_best }
}

// Returns true if the browser now has this tab's best, or one that's as good.
fn save(challenge: Challenge) -> Bool {
  best = @kept.all.get(challenge) else panic("there's no best to save")
  loop {
    before = Storage.get(:local, key_of(challenge))
    if before is some(text)
        and believe(text, challenge) is some(saved)
        and saved.score <= best.score {
      return true
    }

    if Storage.set_if_unchanged(:local, key_of(challenge), before, json.encode(best)) {
      return true
    }

    // If no other tab came between, the storage is full or refused.
    if Storage.get(:local, key_of(challenge)) == before { return false }
  }
}
