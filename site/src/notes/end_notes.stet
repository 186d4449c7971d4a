// What the book has to say about ends, and about those that are mistaken for each other.
import ../rules/ends { End, Gauge, Kind }
import ../rules/inches
import ../rules/look_alikes { LookAlike }

// This finishes the sentence "It seals…".
pub table sealing(kind: Kind) -> Str {
  :iron        => "on a tapered thread"
  :british     => "on a fiber washer"
  :compression => "on a ferrule"
  :flare       => "on a cone"
  :hose        => "on a rubber washer"
  :copper      => "with solder"
  :lead        => "on a clamped ring"
  :pvc         => "with PVC cement"
  :cpvc        => "with CPVC cement"
  :pex         => "under a crimp ring"
}

pub fn threads_per_inch(gauge: Gauge) -> Text {
  if gauge.threads % 2 == 0 { "{gauge.threads / 2}" } else { "{gauge.threads / 2}½" }
}

pub fn particulars(end: End) -> Text {
  threads = if end.kind.is_threaded {
    ", with {threads_per_inch(end.gauge())} threads to the inch"
  } else {
    ""
  }

  depth = inches.from_sixteenths(end.depth())
  "The joint is {across(end)} across and {depth} deep{threads}. It seals {sealing(end.kind)}."
}

// Why a look-alike won't go on `end`.
pub fn why_not(end: End, alike: LookAlike) -> Text {
  other = alike.piece.inlet()
  match alike.likeness {
    :same_name => "Sold as the same size, but it is {across(other)} across, not {across(end)}."
    :next_size => "The right kind, but one size off: {across(other)} across, not {across(end)}."
    :same_girth if other.gauge().threads != end.gauge().threads => {
      (theirs, ours) = (threads_per_inch(other.gauge()), threads_per_inch(end.gauge()))
      "The same girth to the eye, but it has {theirs} threads to the inch, not {ours}."
    }
    :same_girth =>
      "The same girth to the eye, but it seals {sealing(other.kind)}, not {sealing(end.kind)}."
  }
}

fn across(end: End) -> Text { inches.from_thousandths(end.gauge().diameter) }
