// The public outage board.
import ../../src/board
import ./layout { Layout }

view BoardScreen() at "/" in Layout {
  live streets = await Server.board.streets()

  <h1>"Will my water be off?"</h1>
  if @streets.is_empty() { <p class="empty">"No streets have been entered yet."</p> }
  <ul class="list">
    for street in @streets { <li>{street.name}</li> }
  </ul>
}
