// A plate in the standings, laid out like a step in a folding manual.
import icons { Icon }
import ../../share/figure { Figure }
import ../../src/credits { Credit }
import ../../src/standings { ShownPlate }
import ./isolating { Isolated }
import ./plate_drawing { PlateDrawing }
import ./sheet
import ./wording

pub view PlateCard(challenge_id: Str, figure: Figure, plate: ShownPlate) {
  <li class="plate">
    <header>
      if plate.standing is some(standing) {
        <span class="place" class.first={standing.place == 1}>
          {wording.ordinal(standing.place)}
        </span>
      }
      <div>
        <h3>
          <a href="/challenges/{challenge_id}/plates/{plate.number}">"Plate {plate.number}"</a>
        </h3>
        <span class="maker">{plate.maker}</span>
      </div>
      if plate.is_mine { <span class="badge primary">"Yours"</span> }
    </header>
    <a href="/challenges/{challenge_id}/plates/{plate.number}" tabindex="-1">
      <PlateDrawing
        figure={figure}
        positions={plate.positions}
        label="The circles of plate {plate.number}"
      />
    </a>
    <dl>
      <div><dt>"Score"</dt><dd class="score">{wording.score(plate.score)}</dd></div>
      <div>
        <dt>"Tip to tip"</dt><dd class="size">{sheet.finished(plate.score, figure)}</dd>
      </div>
    </dl>
    <div class="legend">
      <p class="margin muted">{wording.margin(plate.score, plate.standing)}</p>
      if not plate.caption.is_blank() { <p class="caption">{plate.caption}</p> }
      <Credits challenge_id={challenge_id} given={plate.credits}/>
      if plate.fold_count > 0 {
        <p class="folded success">
          <Icon name={icons.badge_check}/> " Folded by {plate.fold_count.with_noun("member")}"
        </p>
      }
    </div>
  </li>
}

pub view Credits(challenge_id: Str, given: [Credit]) {
  for i, credit in given key i {
    <p class="credit">
      match credit.kind {
        :started_from => "Started from "
        :matches => "Matches "
        :inherited => "Goes back to "
      }
      if credit.elsewhere is some(other) {
        <a href="/challenges/{other.id}/plates/{credit.number}">
          "plate {credit.number} of " <Isolated text={other.title}/>
        </a>
      } else {
        <a href="/challenges/{challenge_id}/plates/{credit.number}">"plate {credit.number}"</a>
      }
      " by " <Isolated text={credit.maker}/>
    </p>
  }
}
