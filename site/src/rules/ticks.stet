// Some lists say what's fitted with a column of ticks, headed "Fitted", "DNP" or a variant's name.
// Each cell of one is put into words here, and then read along with the row's note. Those
// words are saved as part of an unclear note, so rewording one reopens people's decisions.
import unicode
import ./cell_words
import ./marks
import ./note_words

pub type Tick = yes | no | blank | unclear

// An X means yes in some offices and no in others.
pub fn read(cell: Str) -> Tick {
  if cell == "" { return :blank }
  match marks.under_fitted(marks.usual(unicode.nfkc(cell))) {
    :fitted => :yes
    :omitted => :no
    :unknown => if cell.to_int() is none { :unclear } else { :yes }
  }
}

// A column may give quantities. One that covers only some of a row's labels doesn't say which.
pub fn read_for_row(cell: Str, label_count: Size) -> Tick {
  is_partial = cell.to_int() is some(count) and count != 0 and count != label_count
  if is_partial { :unclear } else { read(cell) }
}

// A blank means the opposite of whichever tick the column uses, and is unclear if it uses both, or
// only marks that aren't known.
pub fn meaning_of_blank(column: [Tick]) -> Tick {
  if column.has(:unclear) and not column.has(:yes) and not column.has(:no) { return :unclear }
  if not column.has(:yes) { :yes } else if not column.has(:no) { :no } else { :unclear }
}

// Whether a column could say what's fitted, since it has only ticks and blanks, and they differ.
pub fn may_choose_parts(column: [Text]) -> Bool {
  var found = Set<Text>()
  for cell in Set.of(column) { found.add(sense_of(cell) else return false) }

  found.size > 1
}

// It's the same for two cells that say the same, as Y and yes do, and none for one that's no tick.
fn sense_of(cell: Str) -> Text? {
  mark = marks.usual(unicode.nfkc(cell))
  if mark.to_float() is some(number) {
    return if number == 1.0 { Tick.yes.name } else if number == 0.0 { Tick.no.name } else { none }
  }

  tick = read(mark)
  if tick != :unclear { return tick.name }
  if cell_words.is_empty(mark) { return Tick.blank.name }
  is_tick = marks.is_tick(mark)
    or not mark.char_list().any(char => unicode.is_letter(char) or char.is_digit())
    or (note_words.split(mark, [], []) is [word] and word.meaning is :fit | :omit | :negation)
  if is_tick { mark } else { none }
}

pub fn note_for_variant(name: Str, tick: Tick, cell: Str) -> Text {
  match tick {
    :yes => "fit on {name}"
    :no => "omit on {name}"
    :blank | :unclear => "{name}: {cell}?"
  }
}

pub fn note_for_fitted(tick: Tick, cell: Str) -> Text {
  match tick {
    :yes => ""
    :no => "DNP"
    :blank | :unclear => "DNP if “{cell}”?"
  }
}

// In a column headed "DNP", a dash is a blank, and anything that isn't known is read as a note.
pub fn note_for_not_fitted(cell: Str) -> Text {
  if note_words.split(cell, [], []).all(word => word.meaning is :comma | :stop) { return "" }
  match marks.under_dnp(marks.usual(cell)) {
    :fitted => ""
    :omitted => "DNP"
    :unknown => "DNP {cell}"
  }
}
