// The Book of Fittings: a plumbing catalog that's browsed by the two ends that need joining.
import ./rules/catalog
import ./rules/fitting { Piece }
import ./views/cards { Card }
import ./views/plate { Hatching }

view Page() {
  <Hatching/>
  <header class="cover"><h1>"The Book of Fittings"</h1></header>
  <main class="leaf">
    <ul class="gallery">
      for fitting in catalog.fittings { <Card piece={Piece { fitting }}/> }
    </ul>
  </main>
}
