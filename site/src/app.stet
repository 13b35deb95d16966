import ./game { Game }
import ./tales

view Page() {
  <Game puzzle={tales.all[0].puzzle()}/>
}
