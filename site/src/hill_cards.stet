// A card for each hill, which says whether the plan gives its birds what they need.
import icons { Icon }

import ./rules/land { Cover }
import ./rules/ranch { Year }
import ./rules/seasons { Rain }
import ./rules/survey { Stage, Survey }

table stage_words(stage: Stage) -> Str {
  :missing      => "Nowhere to dance"
  :will_be_lost => "Losing its ground"
  :ready        => "Room to dance"
}

table condition(rain: Rain) -> Str {
  :dry      => "if the summer is dry"
  :ordinary => "if the rain is ordinary"
  :wet      => "if the summer is wet"
}

pub view HillCards(forecast: Year) {
  <div class="hills">
    for found in survey.surveys(forecast) { <HillCard found={found} rain={forecast.rain}/> }
  </div>
}

view HillCard(found: Survey, rain: Rain) {
  <article class.at-risk={found.birds > 0 and found.stage != :ready}>
    <header>
      <h2>{found.hill.title}</h2>
      <span
        class="count"
        tabindex="0"
        data-tip="Birds now, and at the next count {condition(rain)}"
      >
        "{found.birds} → " <b>{found.expected}</b>
      </span>
    </header>
    <ul>
      <Need cover={:short} is_met={found.stage == :ready}>{stage_words(found.stage)}</Need>
      <Need cover={:tall} is_met={found.sites > 0}>
        {found.sites.with_noun("nest site", "nest sites")}
      </Need>
      <Need cover={:medium} is_met={found.good_sites > 0}>"{found.good_sites} by chick cover"</Need>
    </ul>
  </article>
}

view Need(cover: Cover, is_met: Bool, children: view()) {
  <li class.met={is_met}>
    <Swatch cover={cover}/>
    children()
    if is_met { <Icon name={icons.check}/> } else { <Icon name={icons.x}/> }
  </li>
}

pub view Swatch(cover: Cover) {
  <span class="swatch swatch-{cover.name}"></span>
}
