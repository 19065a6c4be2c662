// The advice in full, as one table for the recording and one for its films.
import browser
import icons { Icon }
import extra/data_table { Column, Query }
import ../rules/advice { Action }
import ../rules/report { Row }
import ../rules/wording
import ../state/desk
import ../state/outlook
import ../state/playhead
import ../state/today
import ./table_parts { column, every_row }

pub view RangeTable() {
  <section id="ranges" class="report" aria-labelledby="ranges-title">
    <header>
      <hgroup>
        <h2 id="ranges-title">"The recording, range by range"</h2>
        <p>
          "{desk.name}, as of today, {wording.day(today.date)}. Every second is in exactly one row. A range stops just before its second timecode."
        </p>
      </hgroup>
      <div class="row">
        <button on.click={download()}><Icon name={icons.download}/> "Download CSV"</button>
        <button on.click={print()}><Icon name={icons.printer}/> "Print"</button>
      </div>
    </header>
    <AdviceTable
      label="Ranges"
      rows={report.range_rows(desk.dossier, desk.advice)}
      leading={[column("place", "Range"), column("name", "Shows")]}
    />
  </section>
}

fn download() {
  sheet = report.spreadsheet([desk.advised[desk.index]])
  Files.download(File([sheet], "{desk.name} {today.date}.csv"))
}

// A forecast on paper could be taken for permission.
action print() {
  skip if running

  outlook.look_ahead(none)
  await next_draw()
  Window.print()
}

pub view FilmTable() {
  <section id="films" class="report" aria-labelledby="films-title">
    <hgroup>
      <h2 id="films-title">"The edits made from it"</h2>
      <p>
        "A film has its own clock, and takes on the clocks and holds of the footage in it, on all its recordings."
      </p>
    </hgroup>
    <AdviceTable
      label="Finished films"
      rows={report.film_rows(desk.dossier, desk.advice)}
      leading={[column("name", "Film"), column("place", "Uses")]}
    />
  </section>
}

view AdviceTable(label: Str, rows: List<Row>, leading: List<Column>) {
  live columns = leading + [
    column("action", "Advice"), column("until", "Keep until"), column("review", "Review on"),
    column("reason", "Governing reason"),
  ]
  live table = data_table.table(rows, row => "{row.id}", @columns, Query { page_size: every_row })

  <data_table.Table table={@table} label={label} empty="None are listed.">
    view cell(row, field) {
      match field {
        "place" => <button class="link place" on.click={inspect(row.first_second)}>
          {row.place.replace(", ", ",\n")}
        </button>
        "name" => <span class="name">{row.name}</span>
        "action" => <ActionBadge action={row.action}/>
        "until" => <span class="until" class.muted={row.action is :delete}>{row.until}</span>
        "review" => <span class="review">{row.review.map(wording.day) else "May go now"}</span>
        else => <div class="reason">
          <b>{row.cause}</b><small>"{row.rule}: {row.reason}"</small>
        </div>
      }
    }
  </data_table.Table>
}

fn inspect(second: Int) {
  playhead.seek(second)
  Window.scroll_to("board")
}

pub view ActionBadge(action: Action) {
  <span class="action" data-action={action}>{action.label}</span>
}
