// A fitting as it's shown in a list.
import ../book
import ../drawing/figure
import ../rules/fitting { Fitting, Piece }
import ../stock
import ./plate { Plate }

pub view Card(piece: Piece, remark: Str, is_look_alike: Bool = false) {
  <li class="fitting">
    <div class="picture">
      <Plate figure={figure.of_piece(piece)} label="Cutaway of No. {piece.fitting.number}"/>
    </div>
    <div>
      <p class="title"><EntryName fitting={piece.fitting}/></p>
      <p class="ends">{piece.inlet().label()}<br/>" × {piece.outlet().label()}"</p>
      <p class="remark aside">{remark}</p>
      if piece.fitting.is_not_for_galvanized() and not is_look_alike { <NotForGalvanized/> }
      <VanStamp fitting={piece.fitting}/>
    </div>
  </li>
}

// A fitting's number and name, which open its entry.
pub view EntryName(fitting: Fitting) {
  <button class="entry-name" on.click={book.open_entry(fitting)}>
    <span class="entry-number">"{fitting.number}"</span>" {fitting.pattern.label}"
  </button>
}

pub view NotForGalvanized() {
  <p class="not-for-galvanized aside">
    "Not for a galvanized pipe, which the copper would corrode."
  </p>
}

pub view VanStamp(fitting: Fitting) {
  quantity = stock.van.quantity_of(fitting)

  if quantity > 0 { <span class="stamp">"{quantity} in the van"</span> }
}
