import ./game
import ./views/plan_canvas { PlanCanvas }

view Page() {
  <div class="house dark">
    <header class="masthead"><h1>"The Swiveling Room"</h1></header>
    <main>
      <div class="plans">
        <figure>
          <figcaption><h3>"For visitors"</h3></figcaption>
          <PlanCanvas scene={game.day_scene} label="Your room"/>
        </figure>
        <figure>
          <figcaption><h3>"After dark"</h3></figcaption>
          <PlanCanvas scene={game.night_scene} label="The plan for after dark"/>
        </figure>
      </div>
    </main>
  </div>
}
