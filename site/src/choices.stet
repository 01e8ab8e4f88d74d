// The buttons under the map, which choose what the forecast shows.
import ./game { Spring }
import ./rules/seasons { Rain }
import ./words

table spring_name(spring: Spring) -> Str {
  :this => "This spring"
  :next => "Next spring"
}

pub view Choices() {
  <fieldset class="choices" aria-label="What to show" disabled={not game.is_planning}>
    <div class="segmented" role="group" aria-label="The map">
      for spring in Spring.all {
        <button
          class="small"
          aria-pressed={game.chosen_spring == spring}
          on.click={game.pick_spring(spring)}
        >
          {spring_name(spring)}
        </button>
      }
    </div>
    <small class="wide-only" aria-hidden="true">"Forecast rain"</small>
    <div class="segmented" role="group" aria-label="Forecast rain">
      for rain in Rain.all {
        <button
          class="small"
          aria-pressed={game.chosen_rain == rain}
          on.click={game.pick_rain(rain)}
        >
          {words.rain_name(rain)}
        </button>
      }
    </div>
  </fieldset>
}
