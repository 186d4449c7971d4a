// Where the book is open. That's all kept in the page's address.
import router
import ./rules/address { Address }
import ./rules/catalog
import ./rules/query { Query }
import ./rules/search
import ./rules/van { Van }

pub live query = address.read(Address {
  wall: router.query("wall") else "",
  reach: router.query("reach") else "",
  only: router.query("only") else "",
})

pub live answers = search.answers(@query, catalog.fittings, Van())

pub fn ask(next: Query) {
  to = address.write(next)
  router.step("?wall={to.wall}&reach={to.reach}&only={to.only}")
  Window.scroll("answers", 0, 0)
}
