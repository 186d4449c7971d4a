// The chapter where the plumber records what he carries.
import fields
import icons { Icon }
import extra/data_table
import widgets/dialog
import ../rules/catalog
import ../rules/fitting { Fitting }
import ../rules/lookup
import ../stock
import ./cards { EntryName }

// `lookup` picks the rows, but the table then searches them by its own rule, which can't be turned
// off. So each row has the search itself in `found_by`, and the table drops none.
data Row { name: Text, ends: Text, material: Text, fitting_number: Int, found_by: Text }
Row is fields.Fields

pub view VanList() {
  var shows_all = true
  var query = data_table.Query {}

  // An entry keeps its row when it runs out, or the next row would slide under the finger.
  var kept_rows = Set<Int>()

  live carried = catalog.fittings.filter(fitting => stock.van.quantity_of(fitting) > 0)
  live found = lookup.matching(@query.search)
  live listed =
    @found.filter(fitting => @shows_all or @carried.has(fitting) or @kept_rows.has(fitting.number))
  live rows = @listed.map(fitting => row_for(fitting, @query.search))
  live columns = [
    data_table.column("name", "Entry", also_shows: ["found_by"]),
    data_table.column("ends", "Ends", sortable: false, searchable: false),
    data_table.column("material", "Material", searchable: false),
    data_table.column("fitting_number", "In the van", sortable: false, searchable: false),
  ]
  live table =
    data_table.table(@rows, row => row.name, @columns, query: @query, on.query: @query = value)

  task keep_rows {
    restart on @shows_all, @carried

    if @shows_all {
      @kept_rows.clear()
    } else {
      for fitting in @carried { @kept_rows.add(fitting.number) }
    }
  }

  action empty_van() {
    skip if running

    if await dialog.confirm(
      "Take everything out of the van?",
      accept: "Empty it",
      is_destructive: true,
    ) {
      stock.empty()
      @kept_rows.clear()
    }
  }

  pieces = @carried.sum(fitting => stock.van.quantity_of(fitting))

  <header class="running-head">
    <h2>"The van"</h2>
    <p id="load" role="status">"{pieces.with_noun("piece", "pieces")} aboard"</p>
  </header>
  <p class="preface">
    "Count in what you carry. Choose “In the van” under Stock, and the book shows only what you have enough pieces to build. The list stays in this browser."
  </p>
  <UnreadNotice id="unread"/>
  <div class="row tools">
    <data_table.Search table={@table} label="Search the entries"/>
    <label>
      <input type="checkbox" checked={not @shows_all} on.change={@shows_all = not checked}/>
      "Only what I carry"
    </label>
    if @carried.is_empty() {
      <button class="small end" on.click={stock.load_starter_kit()}>"Load a starter kit"</button>
    } else {
      <button class="small end" on.click={empty_van()}>"Empty the van"</button>
    }
  </div>
  <data_table.Table table={@table} label="Entries" class="in-pane" empty="The van is empty.">
    view cell(row, field) {
      fitting = catalog.find(row.fitting_number) else return
      match field {
        "name" => <EntryName fitting={fitting}/>
        "fitting_number" => <Quantity fitting={fitting}/>
        else => "{@table.cell_text(row, field)}"
      }
    }
  </data_table.Table>
  <data_table.Footer table={@table}/>
}

fn row_for(fitting: Fitting, found_by: Str) -> Row {
  Row {
    name: "{fitting.number} {fitting.pattern.label}",
    ends: "{fitting.first.label()} × {fitting.second.label()}",
    material: fitting.pattern.material.label,
    fitting_number: fitting.number,
    found_by,
  }
}

// This goes wherever the van can be counted.
pub view UnreadNotice(id: HtmlName) {
  if stock.needs_checking {
    <p id={id} class="unread" role="alert">
      "The list that was saved here couldn’t be read, so check these counts against the van."
    </p>
  }
}

pub view Quantity(fitting: Fitting) {
  quantity = stock.van.quantity_of(fitting)

  <span class="stepper">
    <button
      class="small icon"
      aria-label="One fewer of No. {fitting.number}"
      disabled={quantity == 0}
      on.click={stock.unload(fitting)}
    >
      <Icon name={icons.minus}/>
    </button>
    <output class.carried={quantity > 0}>"{quantity}"</output>
    <button
      class="small icon"
      aria-label="One more of No. {fitting.number}"
      on.click={stock.load(fitting)}
    >
      <Icon name={icons.plus}/>
    </button>
  </span>
}
