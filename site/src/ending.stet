// What's shown in place of the map once the game is over.
import ./dawn_count { busiest_hill, morning_on }
import ./dawn_view { DawnView }
import ./game
import ./quilt { Quilt }
import ./rules/verdict { Verdict }
import ./words { dollars }

table headline(outcome: Verdict) -> Str {
  :both       => "The hills are booming"
  :beef_only  => "Fat cattle, quiet mornings"
  :birds_only => "Rich in birds"
  :scraped_by => "Still here"
  :foreclosed => "The bank takes the ranch"
}

table moral(outcome: Verdict) -> Str {
  :both       => "You met both goals. The ranch pays, and on a still April morning it can be heard a mile off."
  :beef_only  => "The ranch paid, but the birds fell short. Burn a little less, so that some grass near each hill gets tall."
  :birds_only => "The birds did well, but the money fell short. Stock every burn, and build blinds early."
  :scraped_by => "You kept the land, but met neither goal. Try burning a quarter of it each year, moving round the hills."
  :foreclosed => "You couldn’t make the land payment. Steers pay best on grass that was burned that spring."
}

fn play_again() {
  game.ask_to_start_over("Erase this ranch and its books?", "Start a new ranch", "Keep this one")
}

pub view Ending() {
  live outcome = verdict.verdict(game.now)

  <main class="scene ending">
    <div class="hero">
      <DawnView morning={morning_on(game.now, busiest_hill(game.now))}/>
      <hgroup>
        <p>
          "{game.now.birds.sum().with_noun("bird", "birds")} and {dollars(game.now.cash)}, "
          "after {game.years.size.with_noun("year", "years")}"
        </p>
        <h2>{headline(@outcome)}</h2>
      </hgroup>
    </div>
    <div class="body"><Quilt springs={game.years.map(year => year.after)}/></div>
    <footer>
      <p>{moral(@outcome)}</p>
      <button class="ghost" on.click={game.take_back_year()}>"Take the year back"</button>
      <button class="primary" on.click={play_again()}>"Play again"</button>
    </footer>
  </main>
}
