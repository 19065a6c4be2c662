// Where to cut the open recording. Someone will act on it, so it goes by today's advice, and never
// by a forecast.
import browser
import icons { Icon }
import extra/data_table { Column, Query }
import ../rules/cut_list
import ../rules/report
import ../rules/timecode
import ../rules/wording
import ../state/desk
import ../state/today
import ./sizes { gigabytes }
import ./table_parts { column, every_row }

live cuts = cut_list.cuts(desk.advice, desk.length)
live rows = report.cut_rows(@cuts)

pub view CutList() {
  <section id="cuts" class="report" aria-labelledby="cuts-title">
    <header>
      <hgroup>
        <h2 id="cuts-title">"The cut list"</h2>
        <p>
          "{desk.name}, as of today, {wording.day(today.date)}. Each end is on the nearest ten-second mark that takes nothing kept or held. A cut stops just before its end."
        </p>
      </hgroup>
      if not @cuts.is_empty() {
        <button on.click={download()}><Icon name={icons.download}/> "Download cut list"</button>
      }
    </header>
    if @cuts.is_empty() {
      <p>"Nothing to cut."</p>
    } else {
      <Cuts/>
      <Totals/>
    }
  </section>
}

fn download() {
  sheet = report.cut_sheet(desk.name, today.date, @rows)
  Files.download(File([sheet], "{desk.name} cut list {today.date}.csv"))
}

const columns: List<Column> = [
  column("number", "Cut"), column("from", "From"), column("to", "To (not included)"),
  column("length", "Length"),
]

view Cuts() {
  live table =
    data_table.table(@rows, row => "{row.number}", columns, Query { page_size: every_row })

  <data_table.Table table={@table} label="Cuts" class="cuts" cards={false}>
    view cell(row, field) { <span class="figure">{@table.cell_text(row, field)}</span> }
  </data_table.Table>
}

view Totals() {
  live seconds = @cuts.sum(cut => cut.seconds())

  <dl class="figures">
    <div><dt>"Total length"</dt><dd>{timecode.write(@seconds)}</dd></div>
    if desk.dossier.gigabytes is some(size) {
      <div><dt>"Frees about"</dt><dd>{gigabytes(desk.advice.space_for(@seconds, size))}</dd></div>
    }
  </dl>
}
