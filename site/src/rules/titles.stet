// Tells apart recordings whose titles look the same.
import unicode
import ./shelf { Recording }

// What each recording is called. Equal titles are followed by their recordings' numbers.
pub fn names(recordings: [Recording]) -> List<Text> {
  titles = recordings.map(title_of)
  keys = titles.map(likeness)
  var counts = Map<Text, Int>()
  for key in keys { counts.get_or_insert(key, 0) += 1 }

  List.filled_by(titles.size, index => {
    var name = copy titles[index]
    if counts.get(keys[index]) != 1 {
      // Once may not be enough, since another title could look like a numbered one.
      while counts.has(likeness(name)) { name += " (#{recordings[index].number})" }
    }

    name
  })
}

fn title_of(recording: Recording) -> Text {
  if recording.title.is_blank() { "Untitled recording" } else { recording.title.trim() }
}

// Any run of white space counts as one space. `unicode.words` would take U+FEFF for a space too.
fn likeness(title: Str) -> Text {
  words = unicode.split_where(title, char => char.is_space()).filter(word => not word.is_empty())
  unicode.name_key(words.join(" "))
}
