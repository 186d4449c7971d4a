// The van's stock, which is saved in the browser and is the same in every tab.
import storage
import ./rules/catalog
import ./rules/fitting { Fitting }
import ./rules/van { Van }

// The everyday ½ in and ¾ in fittings for iron, copper and PEX, and a few for surprises.
const starter_kit = [
  102, 103, 123, 132, 152, 212, 213, 233, 253, 302, 303, 312, 313, 323, 342, 363, 365, 372, 373,
  402, 403, 512, 621, 642, 711, 712, 831, 871, 901, 911, 912, 941, 943, 951, 961,
]

// The first edition kept the van here. It stands in until there's one in `saved`.
live first_edition = storage.slot("van", Van())

// In any other area, a browser that's killed can lose a minute of counting.
live saved = storage.slot("van", @first_edition.value, area: :unsent)

pub live van = @saved.value

live is_unreadable = @saved.is_unreadable or (@saved.found is none and @first_edition.is_unreadable)

// A save from any tab makes the van readable again, but doesn't bring back what it held.
var was_unreadable = false

pub live needs_checking = @is_unreadable or @was_unreadable

task remember_damage {
  run while @is_unreadable

  @was_unreadable = true
}

// This comes before every save, since a tab that was frozen may not have heard of the damage.
fn look_for_damage() {
  @saved.read_again()
  if @is_unreadable { @was_unreadable = true }
}

pub fn load(fitting: Fitting) {
  look_for_damage()
  @saved.change(held => held.load(fitting))
}

pub fn unload(fitting: Fitting) {
  look_for_damage()
  @saved.change(held => held.unload(fitting))
}

pub fn empty() {
  look_for_damage()
  @saved.set(Van())
}

// This only tops the van up, so doing it twice is harmless.
pub fn load_starter_kit() {
  look_for_damage()
  @saved.change(held => {
    for number in starter_kit {
      fitting = catalog.find(number) else panic("the kit names an entry that isn't in the book")
      if held.quantity_of(fitting) == 0 { held.load(fitting) }
    }
  })
}
