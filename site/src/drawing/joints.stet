// The shape of each kind of joint. Both of its halves are drawn from the same description, so the
// male always fills the female exactly. Every measure is in sixteenths of an inch.
import ../rules/ends { End, Kind }

// How a surface looks. A thread's ridges lean, and a barb's stand square.
pub type Surface = smooth | flats | knurl | ring | seal | ridged(pitch: F64, lean: F64)

// One part of a joint's depth. `fit` is the surface where the two halves meet, and `taper` is how
// far inside the gauge's radius that starts and finishes. The female is `wall` thick, with `finish`
// on its outside.
pub data Stretch {
  share: F64,
  wall: F64,
  fit: Surface = :smooth,
  taper: (F64, F64) = (0.0, 0.0),
  finish: Surface = :smooth,
}

// The stretches run from the female's mouth to the male's tip. A cast iron fitting has a band round
// its mouth, where a turned one has flats for a wrench.
pub fn stretches(end: End, is_cast: Bool) -> List<Stretch> {
  barbs = Surface.ridged(pitch: 2.4, lean: 0.0)
  match end.kind {
    :iron => [
      Stretch {
        share: 0.28,
        wall: if is_cast { 3.1 } else { 1.6 },
        fit: thread(end),
        taper: (0.0, 0.1),
      },
      Stretch {
        share: 0.72,
        wall: 2.2,
        fit: thread(end),
        taper: (0.1, 0.45),
        finish: if is_cast { :smooth } else { :flats },
      },
    ]
    :british => [
      Stretch { share: 0.84, wall: 2.1, fit: thread(end), finish: :flats },
      Stretch { share: 0.16, wall: 1.4, fit: :seal, taper: (0.8, 0.8) },
    ]
    :compression => [
      Stretch { share: 0.7, wall: 2.1, fit: thread(end), finish: :flats },
      Stretch { share: 0.3, wall: 1.2, fit: :seal, taper: (0.6, 1.1) },
    ]
    :flare => [
      Stretch { share: 0.8, wall: 2.2, fit: thread(end), finish: :flats },
      Stretch { share: 0.2, wall: 1.2, taper: (0.4, 2.0) },
    ]
    :hose => [
      Stretch { share: 0.8, wall: 1.8, fit: thread(end), finish: :knurl },
      Stretch { share: 0.2, wall: 1.2, fit: :seal, taper: (0.9, 0.9) },
    ]
    :copper => [Stretch { share: 1.0, wall: 1.0 }]
    :lead => [
      Stretch { share: 0.45, wall: 4.2, fit: :seal, finish: :flats },
      Stretch { share: 0.55, wall: 2.4 },
    ]
    :pvc => [Stretch { share: 1.0, wall: 2.0 }]
    :cpvc => [Stretch { share: 1.0, wall: 1.7 }]
    :pex => [
      Stretch { share: 0.18, wall: 1.3 },
      Stretch { share: 0.5, wall: 2.0, fit: barbs, finish: :ring },
      Stretch { share: 0.32, wall: 1.3, fit: barbs },
    ]
  }
}

fn thread(end: End) -> Surface {
  pitch = 32.0 / F64(end.gauge().threads)
  :ridged(pitch, lean: pitch / 4.0)
}

// Half of the diameter across the male end.
pub fn radius(end: End) -> F64 { F64(end.gauge().diameter) * 16.0 / 2000.0 }

// The radius of the waterway behind an end. A PEX tube stays as wide as the barb that goes in it.
pub fn bore(end: End) -> F64 {
  if end.kind == :pex and end.gender == :female { return radius(end) }
  radius(end) - male_wall(end.kind)
}

table male_wall(kind: Kind) -> F64 {
  :iron or :british or :flare or :hose => 2.3
  :compression or :pvc                 => 1.8
  :copper                              => 0.8
  :cpvc                                => 1.2
  :pex                                 => 1.4
  :lead                                => 3.2
}
