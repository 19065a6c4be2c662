// Every recording on the shelf, as of today, in the manner of a departure board.
import browser
import icons { Icon }
import extra/data_table { Query }
import ../rules/advice { Action }
import ../rules/chart
import ../rules/overview { Line, Order }
import ../rules/report
import ../rules/timecode
import ../rules/wording
import ../state/desk
import ../state/today
import ./sizes { gigabytes }
import ./summary { flap_word }
import ./table_parts { column }

const usual_page_size = 10

var order = Order.space
var query = Query { page_size: usual_page_size }

live lines = desk.advised.map(overview.line_for)
live unsized = @lines.count(line => line.freed is none)

pub view ShelfTable() {
  <section id="shelf" class="board dark" aria-labelledby="shelf-title">
    <header>
      <hgroup>
        <h2 id="shelf-title">"The shelf"</h2>
        <p>
          "{@lines.size.with_noun("recording", "recordings")}, as of today, {wording.day(today.date)}"
        </p>
      </hgroup>
      <Totals/>
      <div class="tools">
        <div class="segmented" role="group" aria-label="Sort the shelf">
          for choice in Order.all {
            <button class="small" aria-pressed={@order == choice} on.click={sort(choice)}>
              {choice.label}
            </button>
          }
        </div>
        <button class="small" aria-label="Download the shelf's CSV" on.click={download()}>
          <Icon name={icons.download}/> "CSV"
        </button>
      </div>
    </header>
    <Lines/>
  </section>
}

fn sort(order: Order) {
  @order = order
  @query = @query.with_page(1)
}

fn download() {
  Files.download(File([report.spreadsheet(desk.advised)], "Shelf {today.date}.csv"))
}

view Totals() {
  <dl id="shelf-totals" class="figures">
    for action in Action.all {
      <div data-action={action}>
        <dt>{action.label}</dt><dd>{timecode.write(@lines.sum(line => line.seconds(action)))}</dd>
      </div>
    }
    <div><dt>"Frees about"</dt><dd>{gigabytes(overview.total_freed(@lines))}</dd></div>
    if @unsized > 0 {
      <div>
        <dt>"No size"</dt><dd>{@unsized.with_noun("recording", "recordings")}</dd>
      </div>
    }
  </dl>
}

const columns: List<data_table.Column> = [
  column("name", "Recording"), column("verdict", "Verdict"), column("keep", "Keep"),
  column("hold", "Hold"), column("delete", "Delete"), column("freed", "Frees about"),
  column("review", "Next review"),
]

view Lines() {
  live sorted = overview.in_order(@lines, @order)
  live table =
    data_table.table(@sorted, line => "{line.number}", columns, @query, on.query: @query = value)

  <data_table.Table table={@table} label="Recordings on the shelf" class="lines" cards={false}>
    view cell(line, field) {
      match field {
        "name" => <Title line={line}/>
        "verdict" => <span class="verdict">{flap_word(line.verdict)}</span>
        "keep" => <Time line={line} action={:keep}/>
        "hold" => <Time line={line} action={:hold}/>
        "delete" => <Time line={line} action={:delete}/>
        "freed" => <span class="freed figure" class.muted={line.freed is none}>
          {line.freed.map(gigabytes) else "No size"}
        </span>
        else => <span class="due figure" class.muted={line.review is none}>
          {line.review.map(wording.day) else "None"}
        </span>
      }
    }
  </data_table.Table>
  if @lines.size > usual_page_size { <data_table.Footer table={@table}/> }
}

view Title(line: Line) {
  <div class="title">
    <button
      class="plain row-link name"
      aria-current={if line.number == desk.number { "true" } else { none }}
      on.click={open(line.number)}
    >
      {line.name}
    </button>
    if line.is_unfinished { <span class="badge warning unfinished">"Unfinished"</span> }
    <div class="shares" aria-hidden="true">
      for action in Action.all {
        if line.seconds(action) > 0 {
          <span
            data-action={action}
            style.width="{chart.percent(line.seconds(action), line.keep + line.hold + line.delete)}%"
          ></span>
        }
      }
    </div>
  </div>
}

fn open(number: Int) {
  desk.open(number)
  Window.scroll_into_view("board")
}

view Time(line: Line, action: Action) {
  <span class="time figure" class.muted={line.seconds(action) == 0} data-action={action}>
    {timecode.write(line.seconds(action))}
  </span>
}
