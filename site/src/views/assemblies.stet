// An answer as it's drawn between the two pipes, with its list of parts.
import ../drawing/assembly
import ../rules/chain { Chain }
import ../rules/fitting { Piece }
import ../rules/inches
import ../stock
import ./cards { EntryName, VanStamp }
import ./plate { Plate }

pub view Assembly(chain: Chain) {
  numbers = chain.pieces.map(piece => "No. {piece.fitting.number}").join(", then ")

  is_aboard = stock.van.can_build(chain)

  <li class="assembly">
    <div class="picture">
      <Plate figure={assembly.of_chain(chain)} label="{numbers}, between the two pipes"/>
    </div>
    <div class="bill">
      <h3 class="overall">"{inches.from_sixteenths(chain.length())} overall"</h3>
      if is_aboard { <span class="stamp whole">"All in the van"</span> }
      <p class="gap aside">
        "Fills a gap of {inches.from_sixteenths(chain.gap())}."
        if chain.elbows() > 0 { " Both are measured via the corner." }
      </p>
      <ol class.numbered={chain.pieces.size > 1}>
        for i, piece in chain.pieces key i { <Line piece={piece} shows_stock={not is_aboard}/> }
      </ol>
      if chain.is_choked() {
        <p class="caution">"Steps down below both pipes, which costs flow."</p>
      }
      if chain.has_copper_on_iron() {
        <p class="caution">"Copper meets galvanized iron, which will corrode."</p>
      }
      if chain.ends_in_threaded_copper() {
        <p class="proviso aside">"Not for a galvanized pipe, which the copper would corrode."</p>
      }
    </div>
  </li>
}

view Line(piece: Piece, shows_stock: Bool) {
  <li>
    <EntryName fitting={piece.fitting}/>
    if shows_stock { <VanStamp fitting={piece.fitting}/> }
    <p class="ends">"{piece.inlet().label()} × {piece.outlet().label()}"</p>
  </li>
}
