// The numbers behind the drawings: every peak with every nearby filter, and every marked stretch.
import extra/data_table
import ../listings { flaw_rows, trial_rows }
import ../motion/motion { Quantity }
import ../motion/rotation { Direction }
import ../session
import ../words/numbers { figure, plain }
import ../words/times { time_of }

pub view Trials() {
  var quantity = Quantity.displacement
  live rows = trial_rows(session.analysis, @quantity)
  live columns = [data_table.column("corner", "Corner"), data_table.column("poles", "Poles")][..]
    + Direction.all.map(
      direction => data_table.column(direction.name, title_of(@quantity, direction))
    )
  live table =
    data_table.table(@rows, row => "{row.corner} {row.poles}", @columns, default_sort: "corner")

  <section class="panel" id="trials" aria-labelledby="trials-title">
    <div class="heading">
      <h2 id="trials-title">"Peaks with each nearby filter"</h2>
      <div class="segmented" role="group" aria-label="Quantity">
        for choice in Quantity.all {
          <button aria-pressed={@quantity == choice} on.click={@quantity = choice}>
            {choice.label}
          </button>
        }
      </div>
    </div>
    <data_table.Table table={@table} label="Peak {@quantity.name}" cards={false}>
      view cell(row, field) {
        match field {
          "corner" => {
            if row.is_chosen { <span class="badge primary chosen">"Yours"</span> }
            "{plain(row.corner)} Hz"
          }
          "poles" => "{row.poles}"
          "north" => "{figure(row.north)}"
          "east" => "{figure(row.east)}"
          else => "{figure(row.up)}"
        }
      }
    </data_table.Table>
  </section>
}

fn title_of(quantity: Quantity, direction: Direction) -> Text {
  warning = match session.analysis.peak(quantity, direction).judged.verdict {
    :clipped => " (clipped)"
    :suspect => " (suspect)"
    :steady | :gapped | :shifting | :sensitive => ""
  }

  "{direction.label}, {quantity.unit}{warning}"
}

const flaw_columns = [
  data_table.column("what", "What", width: 190),
  data_table.column("channel", "Channel", width: 100),
  data_table.column("start", "From", width: 84, numeric: true),
  data_table.column("samples", "Samples", width: 100, numeric: true),
  data_table.actions_column("Show", width: 60),
]

table no_flaws(has_times: Bool, is_trimmed: Bool) -> Str {
  false | _     => "No sample reached the sensor's limit."
  true  | false => "Every sample arrived, and none reached the sensor's limit."
  true  | true  => "Every kept sample arrived, and none reached the sensor's limit."
}

pub view Flaws() {
  live rows = flaw_rows(session.record.timeline, session.ground)
  live table = data_table.table(
    @rows,
    row => "{row.what} {row.channel} {row.first}",
    flaw_columns,
    default_sort: "start",
    is_paged: false,
  )

  <section class="panel" id="flaws" aria-labelledby="flaws-title">
    <div class="heading"><h2 id="flaws-title">"Gaps and clipping"</h2></div>
    if not session.record.has_times { <p class="muted">"Gaps can't be found without times."</p> }
    <data_table.Table
      table={@table}
      label="Gaps and clipping"
      empty={no_flaws(session.record.has_times, session.cleanup.trim is not none)}
      style.max-height="15rem"
    >
      view cell(row, field) {
        start = time_of(session.record.timeline, row.first)
        match field {
          "what" => {
            "{row.what}"
            if row.remedy() is some(strike) {
              " "
              <button
                class="link remedy"
                aria-label="Strike out the spike on {row.channel} at {start}"
                on.click={session.strike_out(strike)}
              >
                "Strike out"
              </button>
            }
          }
          "start" => "{start}"
          "actions" => <button
            class="link"
            aria-label="Show {row.channel} at {start}"
            on.click={session.inspect(:order, row.first, row.first + row.samples)}
          >
            "Show"
          </button>
          else => "{@table.cell_text(row, field)}"
        }
      }
    </data_table.Table>
  </section>
}
