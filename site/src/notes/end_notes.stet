// What the book has to say about ends, and about those that are mistaken for each other.
import ../rules/ends { End, Gauge, Kind }
import ../rules/inches
import ../rules/look_alikes { LookAlike }

pub table how_to_tell(kind: Kind) -> Str {
  :iron        => "Sharp threads that narrow toward the tip, on brass and plastic as well as on iron."
  :british     => "Rounded threads with no taper, and a flat face. Suspect it on any imported tap."
  :compression => "A fine, straight thread, and a brass ring that stays on the tube."
  :flare       => "A straight thread behind a pointed nose, on soft copper."
  :hose        => "Coarse and short, with a knurled swivel. Found on sill cocks and boiler drains."
  :copper      => "Thin, smooth tube, which scrapes to the color of a new penny."
  :lead        => "Thick, dull gray and seldom straight. It scrapes bright, and a magnet ignores it."
  :pvc         => "White and stiff, with the same girth as iron pipe."
  :cpvc        => "The color of cream, with the same girth as copper tube."
  :pex         => "Tube that bends in the hand. The fitting goes inside, so here the bare tube is the female."
}

// This finishes the sentence "It seals…".
pub table sealing(kind: Kind) -> Str {
  :iron        => "on a tapered thread"
  :british     => "on a fiber washer"
  :compression => "on a ferrule"
  :flare       => "on a cone"
  :hose        => "on a rubber washer"
  :copper      => "with solder"
  :lead        => "on a clamped ring"
  :pvc         => "with PVC cement"
  :cpvc        => "with CPVC cement"
  :pex         => "under a crimp ring"
}

pub fn threads_per_inch(gauge: Gauge) -> Text {
  if gauge.threads % 2 == 0 { "{gauge.threads / 2}" } else { "{gauge.threads / 2}½" }
}

pub fn particulars(end: End) -> Text {
  threads = if end.kind.is_threaded {
    ", with {threads_per_inch(end.gauge())} threads to the inch"
  } else {
    ""
  }

  depth = inches.from_sixteenths(end.depth())
  "The joint is {across(end)} across and {depth} deep{threads}. It seals {sealing(end.kind)}."
}

// Why a look-alike won't go on `end`.
pub fn why_not(end: End, alike: LookAlike) -> Text {
  other = alike.piece.inlet()
  match alike.likeness {
    :same_name => "Sold as the same size, but it is {across(other)} across, not {across(end)}."
    :next_size => "The right kind, but one size off: {across(other)} across, not {across(end)}."
    :same_girth if other.gauge().threads != end.gauge().threads => {
      (theirs, ours) = (threads_per_inch(other.gauge()), threads_per_inch(end.gauge()))
      "The same girth to the eye, but it has {theirs} threads to the inch, not {ours}."
    }
    :same_girth =>
      "The same girth to the eye, but it seals {sealing(other.kind)}, not {sealing(end.kind)}."
  }
}

fn across(end: End) -> Text { inches.from_thousandths(end.gauge().diameter) }
