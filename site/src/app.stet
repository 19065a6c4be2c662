import widgets/dialog
import widgets/toasts
import widgets/tooltips
import ./rules/shelf as shelf_rules { Shelf }
import ./state/desk
import ./state/history
import ./state/outlook
import ./state/store
import ./state/unread
import ./views/cut_list { CutList }
import ./views/inspector { Inspector }
import ./views/interview { Interview }
import ./views/look_ahead { LookAhead }
import ./views/masthead
import ./views/policy_table { PolicyTable }
import ./views/shelf { ShelfActions, Unsaved }
import ./views/shelf_table { ShelfTable }
import ./views/summary { Summary }
import ./views/tables { FilmTable, RangeTable }
import ./views/timeline { Timeline }

// No handler can save answers that haven't been vetted.
claim never uses Storage.set except [store.save, unread.erase, desk.choose]

// Nor can one erase anything from the browser without a yes.
claim before unread.erase(_) { dialog.confirm returned true }

// Nor remove a recording.
claim before Shelf.remove { dialog.confirm returned true }

view Page() {
  <div
    on.keydown={masthead.press(event)}
    on.pointerdown={history.end_step()}
    on.focusout={history.end_step()}
  >
    <masthead.Masthead/>
    <main>
      <Unsaved/>
      <ShelfTable/>
      <div class="workbench">
        <div class="sidebar"><Interview key={desk.number}/><ShelfActions/></div>
        <Board/>
      </div>
      <RangeTable/>
      <CutList/>
      <FilmTable/>
      <PolicyTable/>
    </main>
    <dialog.ConfirmDialog/>
    <toasts.ToastList/>
    <tooltips.Tooltips/>
  </div>
}

view Board() {
  <section id="board" class="board dark" class.forecast={outlook.is_forecast} aria-label="Advice">
    <Summary/>
    <LookAhead/>
    <Timeline key={desk.number}/>
    <Inspector/>
  </section>
}
