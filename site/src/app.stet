import ./game { Game }
import ./tales

view Layout(children: view()) {
  <div class="page light">
    <header>
      <h1>"By the Time " <em>"It Arrives"</em></h1>
    </header>
    <main>children()</main>
  </div>
}

view Page() at "/" in Layout {
  <Game puzzle={tales.all[0].puzzle()}/>
}
