import ./map/floor_plan { FloorPlan }
import ./rules/game { Game }
import ./views/office_map { OfficeMap }

const seed = 1

view Page() {
  live game = Game(seed)

  <main>
    <h1>"Draft by Pneumatic Tube"</h1>
    <div class="wall">
      <OfficeMap game={@game} plan={FloorPlan(@game.network, seed)} progress={0.0}/>
    </div>
  </main>
}
