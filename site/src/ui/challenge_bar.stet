// The menu of challenges, and the bar that has a challenge's purse, targets, result and buttons.
import icons { Icon }
import widgets/menus
import ../challenge/challenges { Challenge }
import ../report { Standing }
import ./controls
import ./keeping
import ./looking

pub view ChallengeMenu() {
  <menus.Menu>
    view label() {
      <Icon name={icons.trophy}/><span class="label">"Challenges"</span>
    }
    for challenge in Challenge.all {
      <menus.MenuItem on.click={controls.ask(:pick(challenge, keeping.best_plan(challenge)))}>
        {challenge.title}
        <span class="best">
          if keeping.kept.all.get(challenge) is some(best) {
            " {best.score.with_commas()} beats "<Stars count={challenge.stars_for(best.score)}/>
          } else {
            " "<Stars count={0}/>
          }
        </span>
      </menus.MenuItem>
    }
    <menus.MenuItem on.click={controls.ask(:free_play)}>"Free play"</menus.MenuItem>
  </menus.Menu>
}

pub view ChallengeBar(standing: Standing) {
  challenge = standing.challenge
  is_planning = standing.stage == :planning

  <section class="challenge" aria-label={challenge.title}>
    <div class="standing" aria-live="polite" on.wheel={looking.turn_wheel(event)}>
      if standing.score is some(score) {
        <p class="result">
          <Stars count={challenge.stars_for(score)}/>" "
          <strong>"{score.with_commas()} beats"</strong>" "
          match keeping.verdict {
            :new_best => "A new best!"
            :unsaved_best => "A new best, but this browser couldn't save it."
            :no_better => if keeping.kept.all.get(challenge) is some(best) {
              "Your best is still {best.score.with_commas()}."
            }
          }
        </p>
      } else {
        <p class="purse" class.spent={standing.purse == 0}>
          if standing.purse == 0 {
            <strong>"The purse is empty."</strong>
          } else {
            <strong>{standing.purse}</strong>" left in the purse"
          }
        </p>
        <p class="targets">
          <Stars count={2}/>" {challenge.two_stars.with_commas()} beats "
          <Stars count={3}/>" {challenge.three_stars.with_commas()} beats"
        </p>
      }
    </div>
    <div class="moves">
      <button
        disabled={not is_planning}
        data-tip="Go back to the starting lanes"
        on.click={controls.ask(:clear)}
      >
        "Clear"
      </button>
      <button
        class.primary={standing.can_start}
        disabled={not standing.can_start}
        data-tip="Let the hats go"
        data-tip-keys="S"
        on.click={controls.ask(:start)}
      >
        "Start"
      </button>
      <button disabled={not standing.can_skip} on.click={controls.ask(:skip)}>"Skip to end"</button>
      <button
        class.primary={standing.stage == :finished}
        disabled={is_planning}
        on.click={controls.ask(:try_again)}
      >
        "Try again"
      </button>
    </div>
  </section>
}

view Stars(count: Int) {
  <span class="stars" role="img" aria-label={count.with_noun("star", "stars")}>
    "{"★".repeat(count)}{"☆".repeat(3 - count)}"
  </span>
}
