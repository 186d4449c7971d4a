// The chapter that helps to tell which end is coming out of the wall.
import fields
import extra/data_table
import ../drawing/figure
import ../notes/end_notes { how_to_tell, sealing, threads_per_inch }
import ../rules/ends { End, Gender, Kind, all_ends }
import ../rules/inches
import ./plate { Plate }

data Row { diameter: Int, kind: Text, size: Text, threads: Text }
Row is fields.Fields

pub view Guide() {
  <header class="running-head"><h2>"Know your ends"</h2></header>
  <p class="preface">
    <b>"Two ends mate only if they are of one kind, of one size, and of opposite genders. "</b>
    "The male is the one that goes inside, threaded or not. Nine kinds of end are sold as ½ in, and none of them will go on another."
  </p>
  <ul class="kinds">
    for kind in Kind.all { <KindNote kind={kind}/> }
  </ul>
  <h3 class="subhead">"By the calipers"</h3>
  <p class="nothing aside">
    "Measure across the male end, over its threads, and find the nearest."
  </p>
  <Gauges/>
}

view KindNote(kind: Kind) {
  size = kind.sizes().first_where(made => made != :three_eighths) else return

  <li data-end={kind}>
    <div class="pair">
      for gender in Gender.all {
        end = End { kind, size, gender }
        <figure>
          <Plate
            figure={figure.of_pipe(end, if gender == :male { :wall } else { :reach })}
            label={end.label()}
          />
          <figcaption class="aside">{kind.gender_label(gender)}</figcaption>
        </figure>
      }
    </div>
    <h3>{kind.label}</h3>
    <p>"{how_to_tell(kind)} It seals {sealing(kind)}."</p>
  </li>
}

view Gauges() {
  live columns = [
    data_table.column("diameter", "Across"),
    data_table.column("kind", "Kind"),
    data_table.column("size", "Sold as", sortable: false),
    data_table.column("threads", "Threads per inch", sortable: false),
  ]
  live rows = all_ends.filter(end => end.gender == :male).map(row_for)
  live table =
    data_table.table(@rows, row => "{row.kind} {row.size}", @columns, default_sort: "diameter")

  <data_table.Table table={@table} label="Diameters" cards={false}>
    view cell(row, field) {
      match field {
        "diameter" => "{inches.from_thousandths(row.diameter)}"
        else => "{@table.cell_text(row, field)}"
      }
    }
  </data_table.Table>
}

fn row_for(end: End) -> Row {
  Row {
    diameter: end.gauge().diameter,
    kind: end.kind.label,
    size: end.size.label,
    threads: if end.kind.is_threaded { threads_per_inch(end.gauge()) } else { "none" },
  }
}
