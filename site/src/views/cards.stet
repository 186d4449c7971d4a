// A fitting as it's shown in a list.
import ../drawing/figure
import ../rules/fitting { Fitting, Piece }
import ../rules/inches
import ./plate { Plate }

pub view Card(piece: Piece) {
  fitting = piece.fitting

  <li class="fitting">
    <div class="picture">
      <Plate figure={figure.of_piece(piece)} label="Cutaway of No. {fitting.number}"/>
    </div>
    <h3><EntryName fitting={fitting}/></h3>
    <p class="ends">{piece.inlet().label()}<br/>" × {piece.outlet().label()}"</p>
    <p class="particulars">
      "{fitting.pattern.material.label}, {inches.from_sixteenths(fitting.length())} overall"
    </p>
  </li>
}

pub view EntryName(fitting: Fitting) {
  <b><span class="entry-number">"{fitting.number}"</span>" {fitting.pattern.label}"</b>
}
