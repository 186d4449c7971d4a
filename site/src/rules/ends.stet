// The ends that pipes and fittings have, and the book's one rule for which of them mate.

// A kind is a whole system of joint. The last two columns are what the trade calls its two halves.
pub table Kind | label: Str     | word: Str     | is_threaded: Bool | male: Str     | female: Str {
  iron         | "Iron pipe"    | "iron"        | true              | "male thread" | "female thread"
  british      | "British pipe" | "British"     | true              | "male thread" | "female thread"
  compression  | "Compression"  | "compression" | true              | "seat"        | "nut"
  flare        | "Flare"        | "flare"       | true              | "cone"        | "nut"
  hose         | "Garden hose"  | "hose"        | true              | "male thread" | "swivel"
  copper       | "Copper sweat" | "copper"      | false             | "tube"        | "cup"
  lead         | "Lead"         | "lead"        | false             | "pipe"        | "clamp"
  pvc          | "PVC"          | "PVC"         | false             | "pipe"        | "socket"
  cpvc         | "CPVC"         | "CPVC"        | false             | "tube"        | "socket"
  pex          | "PEX crimp"    | "PEX"         | false             | "barb"        | "tube"
}

// The size that an end is sold by, which is seldom a size that it measures.
pub table Nominal | label: Str | eighths: Int {
  three_eighths   | "⅜ in"     | 3
  half            | "½ in"     | 4
  three_quarters  | "¾ in"     | 6
  one             | "1 in"     | 8
}

// The male end is the one that goes inside, whether or not it has a thread.
pub table Gender | label: Str {
  male           | "Male"
  female         | "Female"
}

pub data End { kind: Kind, size: Nominal, gender: Gender }

pub fn Gender.opposite(self) -> Gender {
  if self == :male { :female } else { :male }
}

pub fn End.mates(self, other: End) -> Bool {
  @kind == other.kind and @size == other.size and @gender != other.gender
}

// The only end that mates with this one.
pub fn End.partner(self) -> End {
  claim every other: End { @mates(other) == (other == result) }

  End { ..self, gender: @gender.opposite() }
}

pub proof fn a_shared_size_is_never_enough(a: End, b: End) {
  claim if a.kind != b.kind or a.gender == b.gender { not a.mates(b) }
  claim a.mates(b) == b.mates(a)

  // Whatever they're called, ends that mate measure the same.
  claim if a.mates(b) { gauge(a.kind, a.size) == gauge(b.kind, b.size) }
}

// What calipers read across the male end, in thousandths of an inch, and its threads in two inches.
// Two inches make that a whole number for a hose's 11½ to the inch.
pub data Gauge { diameter: Int, threads: Int = 0 }

// This is none for a size that the kind isn't made in.
pub table gauge(kind: Kind, size: Nominal) -> Gauge? {
  :iron            | :three_eighths  => Gauge { diameter: 675, threads: 36 }
  :iron            | :half           => Gauge { diameter: 840, threads: 28 }
  :iron            | :three_quarters => Gauge { diameter: 1050, threads: 28 }
  :iron            | :one            => Gauge { diameter: 1315, threads: 23 }
  :british         | :half           => Gauge { diameter: 825, threads: 28 }
  :british         | :three_quarters => Gauge { diameter: 1041, threads: 28 }
  :compression     | :three_eighths  => Gauge { diameter: 562, threads: 48 }
  :compression     | :half           => Gauge { diameter: 687, threads: 40 }
  :flare           | :three_eighths  => Gauge { diameter: 625, threads: 36 }
  :flare           | :half           => Gauge { diameter: 750, threads: 32 }
  :hose            | :three_quarters => Gauge { diameter: 1062, threads: 23 }
  :copper          | :three_eighths  => Gauge { diameter: 500 }
  :copper or :cpvc | :half           => Gauge { diameter: 625 }
  :copper or :cpvc | :three_quarters => Gauge { diameter: 875 }
  :copper          | :one            => Gauge { diameter: 1125 }
  :lead            | :half           => Gauge { diameter: 900 }
  :lead            | :three_quarters => Gauge { diameter: 1160 }
  :pvc             | :half           => Gauge { diameter: 840 }
  :pvc             | :three_quarters => Gauge { diameter: 1050 }
  :pvc             | :one            => Gauge { diameter: 1315 }
  :pex             | :half           => Gauge { diameter: 475 }
  :pex             | :three_quarters => Gauge { diameter: 670 }
  _                | _               => none
}

pub fn Kind.sizes(self) -> List<Nominal> {
  Nominal.all.filter(size => gauge(self, size) is not none)
}

// Every end that's made.
pub const all_ends: List<End> = list_ends()

fn list_ends() -> List<End> {
  var ends = List<End>()
  for kind in Kind.all {
    for size in kind.sizes() {
      for gender in Gender.all { ends.push(End { kind, size, gender }) }
    }
  }

  ends
}

pub fn End.gauge(self) -> Gauge {
  gauge(@kind, @size) else panic("this kind of end isn't made in this size")
}

// How far the male end goes into the female when the joint is tight, in sixteenths of an inch.
pub fn End.depth(self) -> Int {
  match @kind {
    :compression | :hose => 4 + @size.eighths
    :iron | :british => 5 + @size.eighths
    :copper | :cpvc => 2 * @size.eighths
    :flare | :pvc | :pex => 7 + @size.eighths
    :lead => 14 + @size.eighths
  }
}

pub fn Kind.part(self, gender: Gender) -> Str {
  if gender == :male { @male } else { @female }
}

// Such as "Female (cup)". The kinds that simply screw together need no second name.
pub fn Kind.gender_label(self, gender: Gender) -> Text {
  if self is :iron | :british | :hose { gender.label } else { "{gender.label} ({@part(gender)})" }
}

// Such as "½ in copper cup".
pub fn End.label(self) -> Text { "{@size.label} {@kind.word} {@kind.part(@gender)}" }
