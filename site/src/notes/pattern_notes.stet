// What the book has to say about each pattern.
import ../rules/patterns { Pattern }

pub table note_on(pattern: Pattern) -> Str {
  :iron_coupling        => "The band keeps the casting from splitting as the taper wedges in. Hold the old pipe with a second wrench."
  :short_nipple         => "A scrap of pipe, threaded twice. There is just room between the threads for a narrow jaw."
  :bell_reducer         => "Changes size by an easy slope, and so collects less scale than a bushing does."
  :iron_elbow           => "Stop as it comes round to face the right way. A taper thread that is backed off will weep."
  :iron_street_elbow    => "An elbow with its own nipple. It saves a joint where the pipe ends close to the wall."
  :iron_union           => "The way to join two pipes when neither can be turned. Dope the threads, but never the seat."
  :brass_coupling       => "Shorter than the banded kind, and at peace with both iron and copper."
  :hex_nipple           => "The flats take a smooth-jawed wrench, so it comes out again unmarked. Carry several."
  :extension            => "Changes nothing but the distance. It brings out a thread that new tile has left too deep."
  :bushing              => "Makes a large opening smaller, in the least room. Start it by hand, as it cross-threads easily."
  :increaser            => "A bushing turned inside out, for a large pipe that must enter a small opening."
  :reducing_nipple      => "Does the work of a nipple and a bushing, with one joint fewer to leak."
  :sweat_coupling       => "Push each tube home to the stop, and solder both cups in one heat."
  :copper_stub          => "A cut length of tube, for when two cups face each other. Ream the burr from both ends."
  :sweat_reducer        => "Heat the large cup first. The small one will be nearly ready when you get to it."
  :fitting_reducer      => "Its large end is tube, and goes into the cup of another fitting. It won’t go over a pipe."
  :sweat_elbow          => "Fit it dry and scratch a mark across the joint, since it turns freely once it is fluxed."
  :sweat_street_elbow   => "Goes straight into another cup, for the tightest turn that copper can make."
  :sweat_male           => "Solder first and tape afterward. Screwed into galvanized iron, it sets the iron rusting."
  :sweat_female         => "Copper is soft, and a hard taper will stretch it. Two turns past hand-tight is enough."
  :street_female        => "Gives a thread to a cup that is already in place, with no stub between."
  :threaded_sweat_elbow => "Turns the corner and changes to thread at once. It is thick, so give it longer in the flame."
  :dielectric_union     => "A gasket keeps the two sides from touching. Take it out before you solder."
  :compression_union    => "Joins two lines that already wear their nuts. It needs no flame and no dope."
  :compression_male     => "Tape the tapered end only. The other seals on its ferrule, and tape gets in its way."
  :compression_sweat    => "Puts a compression seat on bare copper. Keep solder off the fine thread."
  :compression_swivel   => "Goes on the outlet of a stop valve. The nut turns by itself, so fit this joint last."
  :flare_nipple         => "Two cones, back to back. Leave the caps on in the van, as one nick will spoil a cone."
  :flare_male           => "The cone does the sealing, and its thread only pulls. A drop of oil helps the nut."
  :flare_swivel         => "Takes an old flared outlet back to pipe thread, without a flaring tool."
  :british_socket       => "Parallel from end to end, with a washer in each side. No amount of tape replaces them."
  :british_nipple       => "Both faces are turned flat, to bear on washers. Mark it, or it will get in with the others."
  :british_female       => "For the tail of an imported tap, which will start in an iron thread and then jam."
  :british_male         => "Gives an iron pipe the flat face that an imported hose or mixer expects."
  :hose_nipple          => "The coarse end is the hose’s. Handy for draining down, and for water while you work."
  :hose_swivel          => "Hand-tight on a good washer is enough. Never close one up inside a wall."
  :lead_coupling        => "Mends a cut in lead without a wiped joint. Dress both ends round before they go in."
  :lead_male            => "The usual way off an old service. It is a stopgap, and the lead should be replaced."
  :lead_sweat           => "Solder the cup first, with the ring out and the lead well away. Lead melts soon after solder."
  :lead_tail            => "Turned to the girth of lead pipe, for a clamp that stays when the lead has gone."
  :pvc_stub             => "A cut length of pipe. Chamfer both ends, or they will scrape the cement out of the sockets."
  :pvc_coupling         => "Prime, cement, push home with a quarter turn, and hold for a count of thirty."
  :pvc_bushing          => "Cements into the socket of another fitting. There is no getting it out again."
  :pvc_elbow            => "Mark its heading while it is dry. The cement allows a few seconds and no second thoughts."
  :pvc_male             => "Plastic goes into metal, where the taper squeezes it and can’t split it. Cold water only."
  :pvc_spigot           => "A metal thread is a wedge in this one. Give it one turn past hand-tight, and no more."
  :cpvc_coupling        => "Takes its own cement. Copper tube slips in perfectly, and will slip out the same way."
  :cpvc_elbow           => "Leave it room to move, since a hot run grows. Old CPVC is brittle, so saw it and don’t shear."
  :cpvc_male            => "Use tape, or a paste that is marked for it. Ordinary dope makes it craze."
  :cpvc_spigot          => "Brings a socket out to a thread. Let the cement cure before you put a wrench on it."
  :cpvc_stub            => "A cut length of tube. It is exactly the girth of copper, so keep the two in different bins."
  :pex_coupling         => "Slide both rings on first. Crimp each an eighth of an inch from the tube’s end."
  :pex_stub             => "A cut length of tube and two rings, for when two barbs face each other."
  :pex_reducer          => "The collar is the stop for both tubes. Each size of ring takes its own jaw."
  :pex_elbow            => "For a corner too tight to bend the tube round. Where there is room, bending is better."
  :pex_male             => "Make up the thread before you crimp, or the tube will wind up behind it."
  :pex_female           => "The quickest way from an old threaded stub to new tube. Try every crimp with the gauge."
  :pex_sweat            => "Solder it and let it go quite cold before the tube comes near."
  :pex_tail             => "A short tube molded to a thread, for a barb that is part of a valve or a manifold."
}
