// Shows where a score comes from, so that a member can check it and see what to move next.
import ../../share/figure { Figure }
import ../../share/paper { Point }
import ../../share/scoring { Pair }
import ./figure_drawing { FigureDrawing, TipName }
import ./wording

pub view Working(figure: Figure, positions: [Point]) {
  live limiting = scoring.limiting_pairs(figure, positions)
  live pair = @limiting[0]
  live tips = figure.tips()

  <div class="card working">
    <div>
      <h2>"The limiting pair"</h2>
      <p class="pair">
        <TipName figure={figure} place={@pair.first}/>
        <TipName figure={figure} place={@pair.second}/>
      </p>
      <dl class="sum">
        <div><dt>"On the paper"</dt><dd>{@pair.score.on_paper().to_fixed(5)}</dd></div>
        <div><dt>"÷ along the figure"</dt><dd>"{@pair.score.along_figure()}"</dd></div>
        <div><dt>"= the score"</dt><dd>{wording.score(@pair.score)}</dd></div>
      </dl>
      if @limiting.size > 1 {
        <p class="muted">
          "{(@limiting.size - 1).with_noun("other pair is", "other pairs are")} just as tight."
        </p>
      }
    </div>
    <FigureDrawing figure={figure} marked={figure.path(@tips[@pair.first], @tips[@pair.second])}/>
  </div>
}

pub view TightPairs(figure: Figure, tight: [Pair]) {
  <section>
    <h2>"Tight pairs"</h2>
    if tight.is_empty() {
      <p class="muted">"No pair is just above the score, by 0.5% or less."</p>
    } else {
      <p class="muted">
        "These are above the score by 0.5% or less, tightest first. Each has a thin dashed line."
      </p>
      <ol class="tight-pairs">
        for pair in tight key (pair.first, pair.second) {
          <li>
            <TipName figure={figure} place={pair.first}/>
            " and "
            <TipName figure={figure} place={pair.second}/>
          </li>
        }
      </ol>
    }
  </section>
}
