import ./rules/moves { replay }
import ./views/town_map { TownMap }

view Page() {
  <main class="page light">
    <h1>"Pass the Luck Along"</h1>
    <TownMap day={replay(1, [])}/>
  </main>
}
