import icons { Icon }
import widgets/tooltips
import ./views/inspector { Inspector }
import ./views/interview { Interview }
import ./views/summary { Summary }
import ./views/tables { FilmTable, RangeTable }
import ./views/timeline { Timeline }

view Page() {
  <div class="page">
    <header class="masthead dark">
      <h1><Icon name={icons.plane_takeoff}/>"May this footage be deleted?"</h1>
    </header>
    <main>
      <div class="workbench">
        <Interview/>
        <Board/>
      </div>
      <RangeTable/>
      <FilmTable/>
    </main>
    <tooltips.Tooltips/>
  </div>
}

view Board() {
  <section id="board" class="board dark" aria-label="Advice">
    <Summary/>
    <Timeline/>
    <Inspector/>
  </section>
}
