// Shows where a score comes from, so that a member can check it and see what to move next.
import ../../share/figure { Figure }
import ../../share/paper { Point }
import ../../share/scoring
import ./figure_drawing { FigureDrawing, TipName }
import ./wording

pub view Working(figure: Figure, positions: [Point]) {
  live limiting = scoring.limiting_pairs(figure, positions)
  live pair = @limiting[0]
  live tips = figure.tips()

  <div class="card working">
    <div>
      <h2>"The limiting pair"</h2>
      <p class="pair">
        <TipName figure={figure} place={@pair.first}/>
        <TipName figure={figure} place={@pair.second}/>
      </p>
      <dl class="sum">
        <div><dt>"On the paper"</dt><dd>{@pair.score.on_paper().to_fixed(5)}</dd></div>
        <div><dt>"÷ along the figure"</dt><dd>"{@pair.score.along_figure()}"</dd></div>
        <div><dt>"= the score"</dt><dd>{wording.score(@pair.score)}</dd></div>
      </dl>
      if @limiting.size > 1 {
        <p class="muted">
          "{(@limiting.size - 1).with_noun("other pair is", "other pairs are")} just as tight."
        </p>
      }
    </div>
    <FigureDrawing figure={figure} marked={figure.path(@tips[@pair.first], @tips[@pair.second])}/>
  </div>
}
