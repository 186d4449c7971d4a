// Every fitting in the book: the ends that each pattern has, and the sizes that it's made in.
import ./ends { End, Gender, Kind, Nominal }
import ./fitting { Fitting }
import ./patterns { Pattern }

pub const fittings: List<Fitting> = Pattern.all.flat_map(entries)

pub fn find(number: Int) -> Fitting? { fittings.first_where(fitting => fitting.number == number) }

// Which pairs of sizes a pattern is made in, out of those that its two kinds have.
type Sizing = equal | stepped_down | equal_or_half_inch

data Design { first: (Kind, Gender), second: (Kind, Gender), sizing: Sizing }

fn design(first: (Kind, Gender), second: (Kind, Gender), sizing: Sizing = :equal) -> Design {
  Design { first, second, sizing }
}

fn reducer(kind: Kind, large: Gender, small: Gender) -> Design {
  design((kind, large), (kind, small), sizing: :stepped_down)
}

fn twin(kind: Kind, gender: Gender) -> Design { design((kind, gender), (kind, gender)) }

// An adapter to iron pipe of its own size, and also to ½ in, which is the commonest in a house.
fn to_iron(first: (Kind, Gender), gender: Gender) -> Design {
  design(first, (:iron, gender), sizing: :equal_or_half_inch)
}

table design_of(pattern: Pattern) -> Design {
  :iron_coupling or :iron_elbow      => twin(:iron, :female)
  :iron_union or :brass_coupling     => twin(:iron, :female)
  :short_nipple or :hex_nipple       => twin(:iron, :male)
  :iron_street_elbow or :extension   => design((:iron, :female), (:iron, :male))
  :bell_reducer                      => reducer(:iron, :female, :female)
  :bushing                           => reducer(:iron, :male, :female)
  :increaser                         => reducer(:iron, :female, :male)
  :reducing_nipple                   => reducer(:iron, :male, :male)
  :sweat_coupling or :sweat_elbow    => twin(:copper, :female)
  :copper_stub                       => twin(:copper, :male)
  :sweat_reducer                     => reducer(:copper, :female, :female)
  :fitting_reducer                   => reducer(:copper, :male, :female)
  :sweat_street_elbow                => design((:copper, :female), (:copper, :male))
  :sweat_male                        => to_iron((:copper, :female), :male)
  :sweat_female or :dielectric_union => design((:copper, :female), (:iron, :female))
  :threaded_sweat_elbow              => design((:copper, :female), (:iron, :female))
  :street_female                     => design((:copper, :male), (:iron, :female))
  :compression_union                 => twin(:compression, :male)
  :compression_male                  => to_iron((:compression, :male), :male)
  :compression_sweat                 => design((:compression, :male), (:copper, :female))
  :compression_swivel                => to_iron((:compression, :female), :male)
  :flare_nipple                      => twin(:flare, :male)
  :flare_male                        => to_iron((:flare, :male), :male)
  :flare_swivel                      => to_iron((:flare, :female), :female)
  :british_socket                    => twin(:british, :female)
  :british_nipple                    => twin(:british, :male)
  :british_female                    => design((:british, :female), (:iron, :male))
  :british_male                      => design((:british, :male), (:iron, :female))
  :hose_nipple                       => to_iron((:hose, :male), :male)
  :hose_swivel                       => to_iron((:hose, :female), :female)
  :lead_coupling                     => twin(:lead, :female)
  :lead_male                         => design((:lead, :female), (:iron, :male))
  :lead_sweat                        => design((:lead, :female), (:copper, :female))
  :lead_tail                         => design((:lead, :male), (:iron, :female))
  :pvc_stub                          => twin(:pvc, :male)
  :pvc_coupling or :pvc_elbow        => twin(:pvc, :female)
  :pvc_bushing                       => reducer(:pvc, :male, :female)
  :pvc_male                          => design((:pvc, :female), (:iron, :male))
  :pvc_spigot                        => design((:pvc, :male), (:iron, :female))
  :cpvc_coupling or :cpvc_elbow      => twin(:cpvc, :female)
  :cpvc_male                         => design((:cpvc, :female), (:iron, :male))
  :cpvc_spigot                       => design((:cpvc, :male), (:iron, :female))
  :cpvc_stub                         => twin(:cpvc, :male)
  :pex_coupling or :pex_elbow        => twin(:pex, :male)
  :pex_stub                          => twin(:pex, :female)
  :pex_reducer                       => reducer(:pex, :male, :male)
  :pex_male                          => to_iron((:pex, :male), :male)
  :pex_female                        => design((:pex, :male), (:iron, :female))
  :pex_tail                          => design((:pex, :female), (:iron, :male))
  :pex_sweat                         => design((:pex, :male), (:copper, :female))
}

fn Sizing.allows(self, first: Nominal, second: Nominal) -> Bool {
  match self {
    :equal => first == second
    :stepped_down => first.eighths > second.eighths
    :equal_or_half_inch => first == second or second == :half
  }
}

fn entries(pattern: Pattern) -> List<Fitting> {
  plan = design_of(pattern)
  var made = List<Fitting>()
  for first_size in plan.first.0.sizes() {
    for second_size in plan.second.0.sizes() {
      if not plan.sizing.allows(first_size, second_size) { continue }
      first = End { kind: plan.first.0, size: first_size, gender: plan.first.1 }
      second = End { kind: plan.second.0, size: second_size, gender: plan.second.1 }
      body = pattern.body + allowance(pattern, first_size, second_size)
      made.push(Fitting { number: pattern.series + made.size + 1, pattern, first, second, body })
    }
  }

  made
}

// A larger elbow needs a wider sweep, and a change of size needs room to taper.
fn allowance(pattern: Pattern, first: Nominal, second: Nominal) -> Int {
  if pattern.shape == :elbow { 2 * first.eighths } else { (first.eighths - second.eighths).abs() }
}
