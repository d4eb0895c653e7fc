// The project's villages.
import ../../src/villages
import ./layout { Shell }

view VillagesScreen() at "/villages" in Shell {
  live names = await Server.villages.list()

  <h1>"Villages"</h1>
  if @names.is_empty() { <p class="empty">"There are no villages yet."</p> }
  <ul class="list">
    for name in @names { <li>{name}</li> }
  </ul>
}
