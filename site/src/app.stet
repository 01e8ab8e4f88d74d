import icons { Icon }
import widgets/dialog
import widgets/toasts
import widgets/tooltips

import ./books { Books }
import ./choices { Choices }
import ./dawn_count { DawnCount }
import ./diary { Diary }
import ./ending { Ending }
import ./game
import ./guide { Guide }
import ./hill_cards { HillCards }
import ./keys
import ./map { RanchMap }
import ./planner { Planner }
import ./rules/ranch { last_year }
import ./rules/verdict { bird_goal, cash_goal }
import ./words { dollars }

// No button, on any screen, erases a game unless the player has just agreed to that.
claim before game.start_over() { dialog.confirm returned true }

var is_guide_open = game.is_first_visit
var are_books_open = false

fn give_up() {
  @are_books_open = false
  game.ask_to_start_over("Give up this ranch?", "Give it up", "Keep playing")
}

view Page() {
  <div class="game" on.keydown={keys.press(event)}>
    <header class="top">
      <h1>"The Dancing Ground"</h1>
      <Standing/>
      <nav>
        <button
          class="ghost"
          disabled={game.phase is :watching(_)}
          on.click={@are_books_open = true}
        >
          <Icon name={icons.book_open}/>"Books"
        </button>
        <button class="ghost" on.click={@is_guide_open = true}>
          <Icon name={icons.info}/>"Help"
        </button>
      </nav>
    </header>
    if not game.shown.before.is_over() { <Board/> } else if game.phase != :counting { <Ending/> }
    // The ending and the guide have birds of their own, which would be heard over the count.
    if game.phase == :counting and not @is_guide_open and game.years.last() is some(year) {
      <DawnCount
        year={year}
        on.close={game.back_to_planning()}
        on.take_back={game.take_back_year()}
      />
    }
    if @are_books_open {
      <Books years={game.years} on.close={@are_books_open = false} on.start_over={give_up()}/>
    }
    if @is_guide_open { <Guide on.close={@is_guide_open = false}/> }
    <dialog.ConfirmDialog/>
    <toasts.ToastList/>
    <tooltips.Tooltips/>
  </div>
}

view Board() {
  <main class="field"><RanchMap/><Choices/><HillCards forecast={game.forecast}/></main>
  <aside class="panel">
    match game.phase {
      :watching(act) => <Diary year={game.shown} act={act}/>
      :planning | :counting => <Planner/>
    }
  </aside>
}

view Standing() {
  live year = if game.shown.before.is_over() { game.years.size } else { game.shown.before.year }
  live cash = game.shown.before.cash
  live birds = game.shown.before.birds.sum()

  <dl class="standing">
    <Gauge label="Year" figure="{@year}" goal="of {last_year}" percent={@year * 100 / last_year}/>
    <Gauge
      label="Cash"
      figure={dollars(@cash)}
      goal="of {dollars(cash_goal)}"
      percent={@cash * 100 / cash_goal}
    />
    <Gauge
      label="Birds"
      figure="{@birds}"
      goal="of {bird_goal}"
      percent={@birds * 100 / bird_goal}
    />
  </dl>
}

view Gauge(label: Str, figure: Str, goal: Str, percent: Int) {
  <div class.met={percent >= 100}>
    <dt>{label}</dt>
    <dd><b>{figure}</b>" "<small>{goal}</small></dd>
    <dd class="bar" aria-hidden="true"><div style.width="{percent.clamp(0, 100)}%"></div></dd>
  </div>
}
