// The Book of Fittings: a plumbing catalog that's browsed by the two ends that need joining.
import site
import ./views/answers { AnswerList }
import ./views/plate { Hatching }
import ./views/questions { Questions }

const config = site.Config { base: "./" }

view Page() {
  <div class="book light">
    <Hatching/>
    <header class="cover"><h1>"The Book of Fittings"</h1></header>
    <main class="spread">
      <div class="leaf verso"><Questions/></div>
      <div class="leaf recto" id="answers"><AnswerList/></div>
    </main>
  </div>
}
