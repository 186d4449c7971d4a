// The Book of Fittings: a plumbing catalog that's browsed by the two ends that need joining.
import site
import widgets/dialog
import widgets/tabs
import ./book { Chapter }
import ./stock
import ./views/answers { AnswerList }
import ./views/entry { Entry }
import ./views/guide { Guide }
import ./views/plate { Hatching }
import ./views/questions { Questions }
import ./views/van_list { VanList }

const config = site.Config { base: "./" }

// Emptying the van can't be undone, so no handler may do it without asking.
claim before stock.empty() { dialog.confirm returned true }

// Nor may one get round that by saving the van in some other way.
claim never uses Storage.set except [stock.load, stock.unload, stock.load_starter_kit, stock.empty]

view Page() {
  <div class="book light" data-chapter={book.chapter}>
    <Hatching/>
    <header class="cover">
      <h1>"The Book of Fittings"</h1>
      <tabs.Tabs
        id="chapters"
        aria-label="Chapters"
        items={Chapter.all}
        selected={book.chapter}
        on.select={book.turn_to(value)}
      >
        view label(chapter) { {chapter.title} }
      </tabs.Tabs>
    </header>
    <main class="spread">
      <div class="leaf verso"><Questions/></div>
      <div class="leaf recto" id="answers">
        <tabs.Panel id="chapters">
          match book.chapter {
            :fittings => <AnswerList/>
            :guide => <Guide/>
            :van => <VanList/>
          }
        </tabs.Panel>
      </div>
    </main>
    if book.entry is some(fitting) { <Entry fitting={fitting}/> }
    <dialog.ConfirmDialog/>
  </div>
}
