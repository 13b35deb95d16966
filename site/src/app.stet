import ./game { Game }
import ./tales

view Page() {
  <div class="page light">
    <header>
      <h1>"By the Time " <em>"It Arrives"</em></h1>
    </header>
    <main><Game puzzle={tales.all[0].puzzle()}/></main>
  </div>
}
