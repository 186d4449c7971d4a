// Where the book is open. That's all kept in the page's address.
import router
import ./rules/address { Address }
import ./rules/catalog
import ./rules/fitting { Fitting }
import ./rules/gap { Gap }
import ./rules/query { Query }
import ./rules/search
import ./stock

// What the right-hand page shows.
pub table Chapter | title: Str {
  fittings        | "Fittings"
  guide           | "Know your ends"
  van             | "The van"
}

pub live query = address.read(Address {
  wall: router.query("wall") else "",
  reach: router.query("reach") else "",
  only: router.query("only") else "",
  gap: router.query("gap") else "",
})

pub live answers = search.answers(@query, catalog.fittings, stock.van)

pub live chapter = Chapter.from_name(router.query("chapter") else "") else Chapter.fittings

pub live entry = find_entry(router.query("entry"))

// Asking anything closes the entry, and turns back to the answers.
pub fn ask(next: Query) {
  to = address.write(next)
  router.step("?wall={to.wall}&reach={to.reach}&only={to.only}&gap={to.gap}")
  Window.scroll("answers", 0, 0)
}

// A gap may be given by the press that leaves its field. Unless it changes the answers, the
// right-hand page has to stay still for that press to land.
pub fn give_gap(gap: Gap?) {
  next = Query { ..@query, gap }
  if next.gap_to_fill() != @query.gap_to_fill() { return ask(next) }
  router.step(router.with_current_query("?gap={address.write(next).gap}"))
}

// On a narrow screen the answers are below the questions, and `ask` leaves the reader where he is,
// so that he can go on choosing. This takes him to them.
pub fn look_up(next: Query) {
  ask(next)
  Window.scroll_to("answers")
}

// A wide screen scrolls the right-hand page, and a narrow one the whole window.
pub fn turn_to(next: Chapter) {
  router.step(router.with_current_query("?chapter={next.name}"))
  Window.scroll("answers", 0, 0)
  Window.scroll("html", 0, 0)
}

// One entry can be opened from the foot of another, so this goes back to the top.
pub fn open_entry(fitting: Fitting) {
  router.step(router.with_current_query("?entry={fitting.number}"))
  Window.focus("entry-title")
  Window.scroll("entry", 0, 0)
}

pub fn close_entry() { router.step(router.with_current_query("?entry=")) }

fn find_entry(number: Text?) -> Fitting? { catalog.find(try number?.to_int()) }
