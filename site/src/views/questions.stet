// The left-hand page, where the plumber describes his two pipes and narrows the book.
import icons { Icon }
import ../book
import ../drawing/figure
import ../rules/catalog
import ../rules/ends { End, gauge }
import ../rules/facets { Choice, Facet, Side }
import ../rules/query { Pipe, Query }
import ../stock
import ./gap_field { GapField }
import ./plate { Plate }

pub view Questions() {
  var refused_gap: Text? = none

  fn start_over() {
    @refused_gap = none
    book.ask(Query {})
  }

  <header class="running-head">
    <h2>"The two ends"</h2>
    <button class="small" aria-label="Swap the pipes" on.click={book.ask(book.query.swapped())}>
      <Icon name={icons.arrow_left_right}/>"Swap"
    </button>
    <button
      class="small"
      disabled={book.query == Query {} and @refused_gap is none}
      on.click={start_over()}
    >
      "Start over"
    </button>
  </header>
  <div class="pipes">
    <PipeQuestions side={:wall} title="Out of the wall"/>
    <PipeQuestions side={:reach} title="To be reached"/>
  </div>
  <GapField refused={edit @refused_gap}/>
  <div class="narrowing">
    <Options id="material" title="Material" facet={:material}/>
    <Options id="shape" title="Shape" facet={:shape}/>
    <div>
      <Options id="stock" title="Stock" facet={:stock}/>
      <p class="aside">
        "A chain is all of the chosen material, and has a piece of the chosen shape."
      </p>
    </div>
  </div>
  <button class="jump" on.click={Window.scroll_to("answers")}>
    "See {book.answers.count().with_noun("answer", "answers")}"<Icon name={icons.arrow_down}/>
  </button>
}

view PipeQuestions(side: Side, title: Str) {
  pipe = side.pipe_in(book.query)

  <section id={side.name} aria-label={title}>
    <h3>{title}</h3>
    <div class="pipe-picture" data-end={pipe.kind} class.vague={pipe.made_end() is none}>
      <Plate figure={figure.of_pipe(likely_end(pipe), side)} label={caption(pipe)}/>
    </div>
    <p class="caption" aria-hidden="true">{caption(pipe)}</p>
    <Options id="kind-{side.name}" title="Kind of end" facet={:kind(side)}/>
    <Options id="size-{side.name}" title="Nominal size" facet={:size(side)}/>
    <Options id="gender-{side.name}" title="The pipe’s gender" facet={:gender(side)}/>
  </section>
}

view Options(id: HtmlName, title: Str, facet: Facet) {
  live options = facets.options(facet, book.query, catalog.fittings, stock.van)

  <fieldset id={id} class.across={facet is :size(_)}>
    <legend>{title}</legend>
    for i, option in @options key i {
      <label class.chosen={option.is_chosen} class.barren={option.count == 0}>
        <input
          type="radio"
          name={id}
          checked={option.is_chosen}
          on.change={book.ask(option.leads_to)}
        />
        <span class="choice">{label(option.choice, book.query)}</span>" "
        <span class="count">"{option.count}"</span>
      </label>
    }
  </fieldset>
}

fn label(choice: Choice, query: Query) -> Text {
  match choice {
    :kind(_, kind) => kind?.label else "Any"
    :size(_, size) => size?.label else "Any"
    :gender(_, none) => "Any"
    :gender(side, some(gender)) => side.pipe_in(query).kind?.gender_label(gender) else gender.label
    :material(material) => material?.label else "Any"
    :shape(shape) => shape?.label else "Any"
    :stock(is_van_only) => if is_van_only { "In the van" } else { "Whole book" }
  }
}

// Something to draw, faintly, while the description is unfinished.
fn likely_end(pipe: Pipe) -> End {
  kind = pipe.kind else :iron
  size = kind.sizes().first_where(made => made == (pipe.size else :half)) else kind.sizes()[0]
  End { kind, size, gender: pipe.gender else :male }
}

fn caption(pipe: Pipe) -> Text {
  kind = pipe.kind else return "What kind of end?"
  size = pipe.size else return "What size?"
  if gauge(kind, size) is none { return "Not made in {size.label}" }
  pipe.end()?.label() else "Male or female?"
}
