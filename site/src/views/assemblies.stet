// An answer as it's drawn between the two pipes, with its list of parts.
import ../drawing/assembly
import ../drawing/figure { Figure }
import ../rules/bridge { Bridge }
import ../rules/chain { Chain }
import ../rules/fitting { Piece }
import ../rules/gap { Gap }
import ../rules/inches
import ../stock
import ./cards { EntryName, NotForGalvanized, VanStamp }
import ./plate { Plate }

pub view Assembly(chain: Chain, gap: Gap?, is_stopgap: Bool = false) {
  <li class="assembly">
    <Picture chain={chain} figure={assembly.of_chain(chain)}/>
    <div class="bill">
      <Overall chain={chain} length={chain.length()}/>
      if is_stopgap { <span class="stamp stopgap">"Stopgap"</span> }
      <p class="gap aside">
        "Fills a gap of {inches.from_sixteenths(chain.gap())}"
        if gap is some(wanted) { ", which is " <b>{misfit(chain.gap() - wanted)}</b> }
        "."
        if chain.elbows() > 0 { " Both are measured via the corner." }
      </p>
      <Parts chain={chain}/>
    </div>
  </li>
}

fn misfit(excess: Int) -> Text {
  if excess == 0 { return "exact" }
  "{inches.from_sixteenths(excess.abs())} {if excess > 0 { "over" } else { "short" }}"
}

pub view CutAssembly(bridge: Bridge) {
  <li class="assembly bridge">
    <Picture chain={bridge.chain} figure={assembly.of_bridge(bridge)}/>
    <div class="bill">
      <Overall chain={bridge.chain} length={bridge.length()}/>
      <p class="cut">"Cut No. {bridge.stub().number} to {inches.from_sixteenths(bridge.cut)}"</p>
      <p class="gap aside">"That’s the whole tube, with what goes into its joints."</p>
      <Parts chain={bridge.chain}/>
    </div>
  </li>
}

view Picture(chain: Chain, figure: Figure) {
  numbers = chain.pieces.map(piece => "No. {piece.fitting.number}").join(", then ")

  <div class="picture"><Plate figure={figure} label="{numbers}, between the two pipes"/></div>
}

view Overall(chain: Chain, length: Int) {
  <h3 class="overall">"{inches.from_sixteenths(length)} overall"</h3>
  if stock.van.can_build(chain) { <span class="stamp whole">"All in the van"</span> }
}

view Parts(chain: Chain) {
  is_aboard = stock.van.can_build(chain)

  <ol class.numbered={chain.pieces.size > 1}>
    for i, piece in chain.pieces key i { <Line piece={piece} shows_stock={not is_aboard}/> }
  </ol>
  if chain.is_choked() {
    <p class="caution">"Steps down below both pipes, which costs flow."</p>
  }
  if chain.has_copper_on_iron() {
    <p class="caution">"Copper meets galvanized iron, which will corrode."</p>
  }
  if chain.is_not_for_galvanized() { <NotForGalvanized/> }
}

view Line(piece: Piece, shows_stock: Bool) {
  <li>
    <EntryName fitting={piece.fitting}/>
    if shows_stock { <VanStamp fitting={piece.fitting}/> }
    <p class="ends">"{piece.inlet().label()} × {piece.outlet().label()}"</p>
  </li>
}
