// Takes the planner's place while a year goes by.
import ./game
import ./rules/ranch { Year }
import ./story { Act }

pub view Diary(year: Year, act: Act) {
  <header>
    <h2>"Year {year.before.year}"</h2>
    <button class="small" autofocus on.click={game.skip_to_dawn()}>"Skip to dawn"</button>
  </header>
  <dl class="diary" aria-live="polite">
    for entry in story.diary(year, act) {
      <div><dt>{entry.season}</dt><dd>{entry.text}</dd></div>
    }
  </dl>
}
