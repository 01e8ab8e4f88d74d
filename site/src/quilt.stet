// A small map of each spring so far, so that the patchwork can be seen aging.
import ./rules/grid { Place }
import ./rules/land { Patch }
import ./rules/ranch { Ranch }
import ./scene/layout { corners }
import ./words { dollars }

fn outline(place: Place) -> Text {
  middle = layout.center(place) + layout.point(0.0, layout.elevation(place))
  corners.map(corner => "{middle.x + corner.x},{middle.y + corner.y}").join(" ")
}

fn color_of(patch: Patch) -> Literal {
  match patch.cover() {
    some(:short) => "#c9dd8a"
    some(:medium) => "#5b9547"
    some(:tall) => "#c4954b"
    none if patch.terrain == :cedars => "#1f4234"
    none if patch.terrain == :water => "#6fb0cb"
    none => "#bdb48f"
  }
}

pub view Quilt(springs: List<Ranch>) {
  <div class="quilt">
    for spring in springs key spring.year {
      <figure>
        <svg
          viewBox="10 140 980 472"
          role="img"
          aria-label="The grass after year {spring.year - 1}"
        >
          for place, patch in spring.land key place {
            <polygon points={outline(place)} fill={color_of(patch)}/>
          }
        </svg>
        <figcaption>
          <b>"After year {spring.year - 1}"</b>
          <small>"{spring.birds.sum().with_noun("bird", "birds")} · {dollars(spring.cash)}"</small>
        </figcaption>
      </figure>
    }
  </div>
}
