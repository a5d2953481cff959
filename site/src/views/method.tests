import test_tabs { css, open_tab }

test "the note on failed meters says what to do about one that stopped partway" with test_tabs {
  notes = open_tab("/").texts(css("dd")).filter(note => note.starts_with("A meter that shows zero"))
  expect notes.size == 1
  expect notes[0].contains("stopped partway through a month, blank its reading")
}
