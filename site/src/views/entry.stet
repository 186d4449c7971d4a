// A fitting's own page, which opens over the book.
import icons { Icon }
import widgets/dialog
import ../book
import ../drawing/figure
import ../notes/end_notes { particulars, why_not }
import ../notes/pattern_notes { note_on }
import ../rules/catalog
import ../rules/ends { End }
import ../rules/fitting { Fitting, Piece }
import ../rules/inches
import ../rules/look_alikes { look_alikes }
import ../rules/query { Pipe, Query }
import ./cards { Card, NotForGalvanized }
import ./plate { Plate }
import ./van_list { Quantity, UnreadNotice }

pub view Entry(fitting: Fitting) {
  <dialog.Dialog id="entry" aria-label="No. {fitting.number}" on.close={book.close_entry()}>
    <header class="running-head">
      <h2 id="entry-title" tabindex="-1" autofocus>
        <span class="entry-number">"No. {fitting.number}"</span>" {fitting.pattern.label}"
      </h2>
      <button class="small" on.click={book.close_entry()}><Icon name={icons.x}/>"Close"</button>
    </header>
    <div class="opening">
      <figure>
        <Plate figure={figure.measured(fitting)} label="Cutaway of No. {fitting.number}"/>
        <figcaption class="aside">
          "Cut away above the center line."
          if fitting.pattern.shape == :elbow { " Lengths are measured via the corner." }
        </figcaption>
      </figure>
      <Notes fitting={fitting}/>
    </div>
    <EndSection
      fitting={fitting}
      end={fitting.first}
      place={if fitting.first == fitting.second { "Both ends" } else { "First end" }}
    />
    if fitting.first != fitting.second {
      <EndSection fitting={fitting} end={fitting.second} place="Second end"/>
    }
  </dialog.Dialog>
}

view Notes(fitting: Fitting) {
  others = catalog.fittings.filter(other => other.pattern == fitting.pattern and other != fitting)

  <div class="notes">
    <p class="note">{note_on(fitting.pattern)}</p>
    if fitting.is_not_for_galvanized() { <NotForGalvanized/> }
    <dl>
      <dt>"Material"</dt><dd>{fitting.pattern.material.label}</dd>
      <dt>"Shape"</dt><dd>{fitting.pattern.shape.label}</dd>
      <dt>"Overall"</dt><dd>{inches.from_sixteenths(fitting.length())}</dd>
      <dt>"Between pipes"</dt><dd>{inches.from_sixteenths(fitting.body)}</dd>
    </dl>
    <UnreadNotice id="entry-unread"/>
    <p class="carrying">"In the van" <Quantity fitting={fitting}/></p>
    if not others.is_empty() {
      <p class="sizes">
        <span class="aside">"Also made as"</span>
        for other in others {
          <button class="small" on.click={book.open_entry(other)}>{size_label(other)}</button>
        }
      </p>
    }
  </div>
}

fn size_label(fitting: Fitting) -> Text {
  (first, second) = (fitting.first.size, fitting.second.size)
  if first == second { first.label } else { "{first.label} × {second.label}" }
}

view EndSection(fitting: Fitting, end: End, place: Str) {
  partner = end.partner()

  <section>
    <h3 class="subhead">"{place}: {end.label()}"</h3>
    <div class="mating">
      <p>"Mates only with a " <b>{partner.label()}</b> ". {particulars(end)}"</p>
      <button
        class="small"
        aria-label="What goes on it: {end.label()}"
        on.click={book.look_up(Query { wall: Pipe.of(end) })}
      >
        "What goes on it"
      </button>
    </div>
    alikes = look_alikes(fitting, end, catalog.fittings)
    if not alikes.is_empty() {
      <h4>"Look-alikes that won’t mate"</h4>
      <ul class="gallery look-alikes">
        for i, alike in alikes key i {
          <Card piece={alike.piece} remark={why_not(end, alike)} is_look_alike={true}/>
        }
      </ul>
    }
  </section>
}
