// The club's members, across all the challenges.
import fields
import extra/data_table
import ../../src/scoreboard { Member, Tally }
import ./layout { ClubLayout }

// Two members can have one name from an earlier release, so a row goes by its position.
data Row { position: Int, name: Text, leads: Int, plates: Int, credited: Int, folds: Int }
Row is fields.Fields

fn rows_of(members: [Member]) -> List<Row> {
  List.filled_by(members.size, position => {
    Tally { leads, plates, credited, folds } = members[position].tally
    Row { position, name: members[position].name, leads, plates, credited, folds }
  })
}

view ScoreboardScreen() at "/scoreboard" in ClubLayout {
  live members = await Server.scoreboard.members()
  live columns = [
    data_table.column("name", "Member"),
    data_table.column("leads", "Challenges led"),
    data_table.column("credited", "Credited by others"),
    data_table.column("folds", "Test folds"),
    data_table.column("plates", "Plates standing"),
  ]
  live table = data_table.table(rows_of(@members), row => "{row.position}", @columns)

  <title>"Scoreboard"</title>
  <main class="flow">
    <hgroup>
      <h1>"Scoreboard"</h1>
      <p>"Who leads the most challenges, whose ideas get borrowed, and who tries them in paper."</p>
    </hgroup>
    <data_table.DataTable table={@table} label="Members" empty="Nobody has entered a plate yet."/>
  </main>
}
