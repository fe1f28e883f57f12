// Troll Bridge Melodies: goats play the cheapest route, and trolls keep changing what that is.
import ./views/chart { Chart }

view Page() {
  <div class="app dark">
    <header>
      <hgroup>
        <h1>"Troll Bridge Melodies"</h1>
        <p>"Goats play the cheapest route. Trolls raise the tolls. The tune has to wander."</p>
      </hgroup>
    </header>
    <main>
      <section class="stage panel" aria-label="The fjord">
        <Chart/>
      </section>
    </main>
  </div>
}
