// The frontispiece: a few jobs to try, which are offered until a pipe has been described.
import ../book
import ../drawing/assembly
import ../drawing/figure { Figure }
import ../rules/catalog
import ../rules/ends { Gender, Kind, Nominal }
import ../rules/query { Pipe, Query }
import ../rules/search { answers }
import ../rules/van { Van }
import ./plate { Plate }

table Job | title: Str               | wall: Pipe                   | reach: Pipe {
  service | "A lead main to PEX"     | pipe(:lead, :three_quarters) | pipe(:pex, :half, gender: :female)
  riser   | "Old iron to new copper" | pipe(:iron, :one)            | pipe(:copper, :three_quarters)
  mixer   | "PVC to a British tap"   | pipe(:pvc, :half)            | pipe(:british, :half)
}

fn pipe(kind: Kind, size: Nominal, gender: Gender = :male) -> Pipe { Pipe { kind, size, gender } }

pub view Jobs() {
  <ul class="jobs">
    for job in Job.all {
      asked = Query { wall: job.wall, reach: job.reach }
      best = answers(asked, catalog.fittings, Van()).chains.first() else continue
      <li>
        <button aria-label={job.title} on.click={book.look_up(asked)}>
          <Plate
            figure={Figure { ..assembly.of_chain(best), balloons: [] }}
            label="Its best chain"
          />
          <span>"{job.title} →"</span>
        </button>
      </li>
    }
  </ul>
}
