test "whatever is saved opens, with the same answers" (drawn: Dossier) {
  dossier = drawn.vetted() else return
  expect read(write(dossier)) == without_stray_ticks(dossier)
}
