// A pattern is one design of fitting, which is made in several sizes.

pub table Material | label: Str {
  brass            | "Brass"
  copper           | "Copper"
  galvanized       | "Galvanized"
  pvc              | "PVC"
  cpvc             | "CPVC"
  poly             | "Poly"
}

pub table Shape | label: Str {
  adapter       | "Adapter"
  coupling      | "Coupling"
  nipple        | "Nipple"
  reducer       | "Reducer"
  elbow         | "Elbow"
  union         | "Union"
}

// A pattern's entries are numbered on from its `series`. People's vans are saved by those numbers,
// so they must never change, and issued_numbers.txt records each one. `body` is the length between
// its ends, in sixteenths of an inch, before anything is added for size.
pub table Pattern      | series: Int | label: Str               | material: Material | shape: Shape | body: Int {
  iron_coupling        | 100         | "Banded coupling"        | :galvanized        | :coupling    | 6
  short_nipple         | 110         | "Short nipple"           | :galvanized        | :nipple      | 10
  bell_reducer         | 120         | "Bell reducer"           | :galvanized        | :reducer     | 6
  iron_elbow           | 130         | "Banded elbow"           | :galvanized        | :elbow       | 16
  iron_street_elbow    | 140         | "Street elbow"           | :galvanized        | :elbow       | 16
  iron_union           | 150         | "Ground-joint union"     | :galvanized        | :union       | 16
  brass_coupling       | 200         | "Hex coupling"           | :brass             | :coupling    | 3
  hex_nipple           | 210         | "Hex nipple"             | :brass             | :nipple      | 5
  extension            | 220         | "Extension piece"        | :brass             | :adapter     | 4
  bushing              | 230         | "Hex bushing"            | :brass             | :reducer     | 1
  increaser            | 240         | "Increaser"              | :brass             | :reducer     | 1
  reducing_nipple      | 250         | "Reducing nipple"        | :brass             | :reducer     | 4
  sweat_coupling       | 300         | "Sweat coupling"         | :copper            | :coupling    | 2
  copper_stub          | 310         | "Tube stub"              | :copper            | :nipple      | 10
  sweat_reducer        | 320         | "Sweat reducer"          | :copper            | :reducer     | 3
  fitting_reducer      | 330         | "Fitting reducer"        | :copper            | :reducer     | 4
  sweat_elbow          | 340         | "Sweat elbow"            | :copper            | :elbow       | 12
  sweat_street_elbow   | 350         | "Sweat street elbow"     | :copper            | :elbow       | 12
  sweat_male           | 360         | "Sweat male adapter"     | :copper            | :adapter     | 6
  sweat_female         | 370         | "Sweat female adapter"   | :copper            | :adapter     | 4
  street_female        | 380         | "Street female adapter"  | :copper            | :adapter     | 5
  threaded_sweat_elbow | 390         | "Shower elbow"           | :brass             | :elbow       | 16
  dielectric_union     | 400         | "Dielectric union"       | :brass             | :union       | 16
  compression_union    | 500         | "Compression union"      | :brass             | :union       | 16
  compression_male     | 510         | "Compression connector"  | :brass             | :adapter     | 5
  compression_sweat    | 520         | "Compression tail"       | :brass             | :adapter     | 5
  compression_swivel   | 530         | "Compression swivel"     | :brass             | :adapter     | 7
  flare_nipple         | 540         | "Flare nipple"           | :brass             | :nipple      | 5
  flare_male           | 550         | "Flare connector"        | :brass             | :adapter     | 5
  flare_swivel         | 560         | "Flare swivel"           | :brass             | :adapter     | 7
  british_socket       | 600         | "British socket"         | :brass             | :coupling    | 3
  british_nipple       | 610         | "British nipple"         | :brass             | :nipple      | 5
  british_female       | 620         | "British female adapter" | :brass             | :adapter     | 4
  british_male         | 630         | "British male adapter"   | :brass             | :adapter     | 4
  hose_nipple          | 640         | "Hose nipple"            | :brass             | :nipple      | 5
  hose_swivel          | 650         | "Hose swivel"            | :brass             | :adapter     | 5
  lead_coupling        | 700         | "Lead repair coupling"   | :brass             | :coupling    | 6
  lead_male            | 710         | "Lead male adapter"      | :brass             | :adapter     | 6
  lead_sweat           | 720         | "Lead sweat adapter"     | :brass             | :adapter     | 6
  lead_tail            | 730         | "Lead-gauge tailpiece"   | :brass             | :adapter     | 6
  pvc_stub             | 790         | "PVC stub"               | :pvc               | :nipple      | 10
  pvc_coupling         | 800         | "PVC coupling"           | :pvc               | :coupling    | 2
  pvc_bushing          | 810         | "PVC bushing"            | :pvc               | :reducer     | 1
  pvc_elbow            | 820         | "PVC elbow"              | :pvc               | :elbow       | 16
  pvc_male             | 830         | "PVC male adapter"       | :pvc               | :adapter     | 6
  pvc_spigot           | 840         | "PVC spigot adapter"     | :pvc               | :adapter     | 4
  cpvc_coupling        | 850         | "CPVC coupling"          | :cpvc              | :coupling    | 2
  cpvc_elbow           | 860         | "CPVC elbow"             | :cpvc              | :elbow       | 12
  cpvc_male            | 870         | "CPVC male adapter"      | :cpvc              | :adapter     | 6
  cpvc_spigot          | 880         | "CPVC spigot adapter"    | :cpvc              | :adapter     | 4
  cpvc_stub            | 890         | "CPVC stub"              | :cpvc              | :nipple      | 10
  pex_coupling         | 900         | "PEX coupling"           | :poly              | :coupling    | 2
  pex_stub             | 910         | "PEX stub"               | :poly              | :coupling    | 16
  pex_reducer          | 920         | "PEX reducer"            | :poly              | :reducer     | 1
  pex_elbow            | 930         | "PEX elbow"              | :brass             | :elbow       | 10
  pex_male             | 940         | "PEX male adapter"       | :brass             | :adapter     | 5
  pex_female           | 950         | "PEX female adapter"     | :brass             | :adapter     | 4
  pex_sweat            | 960         | "PEX sweat adapter"      | :brass             | :adapter     | 3
  pex_tail             | 970         | "PEX tailpiece"          | :poly              | :adapter     | 8
}
