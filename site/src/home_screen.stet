import ../../src/editions
import ./layout { Shell }

view Home() at "/" in Shell {
  live published = await Server.editions.current()

  if @published is none {
    <div class="empty">
      <h1>"Applications haven't opened yet"</h1>
      <p>"The bursar is still setting out the routes to a fee waiver."</p>
    </div>
  }
}
