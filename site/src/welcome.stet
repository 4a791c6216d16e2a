// What a visitor sees: the idea of the club in three pictures, and the way in.
import ../../share/paper { Point, side }
import ../../share/starters { Starter }
import ./figure_drawing { FigureDrawing }
import ./plate_drawing { PlateDrawing }
import ./sign_in { SignInForm }
import ./square

const bird_base = [
  Point { x: 0, y: 0 },
  Point { x: side, y: side },
  Point { x: 0, y: side },
  Point { x: side, y: 0 },
  Point { x: side / 2, y: side / 2 },
]

pub view Welcome() {
  live crane = Starter.crane.figure()

  <main class="welcome">
    <div>
      <h1>"Best Use of the Square"</h1>
      <p class="caption">
        "Could your model come out bigger from the same sheet? Put it to the club."
      </p>
      <ol>
        <li><FigureDrawing figure={@crane}/><p>"Post it as a stick figure."</p></li>
        <li>
          <PlateDrawing figure={@crane} positions={square.opening(@crane)} label="Small circles"/>
          <p>"Members drag its tips around a square."</p>
        </li>
        <li>
          <PlateDrawing figure={@crane} positions={bird_base} label="Large circles"/>
          <p>"The biggest circles make the biggest model."</p>
        </li>
      </ol>
    </div>
    <SignInForm/>
  </main>
}
