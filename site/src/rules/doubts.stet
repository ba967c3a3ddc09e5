// A Doubt is a reason for a person to look at a row. All of their sentences are here.
//
// Don't reword a sentence, even by a comma. A decision or a change is saved with the very words of
// the conflict that it answered, and other words reopen it on every board that people have saved.
// That goes for what a sentence quotes too, such as a note, a value or a rating.
import ./parts { Figure, Kind }

// It's worded once, since a row's doubts go to each of its positions in each variant.
pub type Doubt { pub readonly text: Text, pub readonly is_missing_package: Bool }

pub fn Doubt.new(cause: Cause) -> Doubt {
  Doubt { text: cause.text(), is_missing_package: cause is :no_package }
}

pub const missing_package = Doubt(:no_package)

pub type Cause =
  // These are about the row's cells.
  | miscounted(quantity: Text, label_count: Size)
  | unreadable_reel(cell: Text)
  | too_many_cells
  | misplaced_note(cell: Text)

  // These are about its part.
  | no_value
  | unreadable_value(written: Text, kind: Kind)
  | no_package
  | two_packages(one: Text, other: Text)
  | rival_ratings(ratings: List<Figure>)
  | rating_in_prose(column: Text, rating: Figure)
  | rated_apart(note: Text)
  | shared_number(number: Text, values: List<Text>, has_more: Bool)

  // These are about a mark for "not fitted".
  | mark_may_describe(mark: Text)
  | nc_may_be_closed
  | nc_may_be_pin
  | mark_in_unused_column(cell: Text, heading: Text)
  | mark_with_exception
  | mark_against_note

  // These are about a note that isn't understood.
  | unknown_variant(note: Text, words: Text)
  | unclear_note(note: Text)
  | loose_punctuation(note: Text)
  | remark_may_say_more(note: Text, mention: Text)
  | unfollowed_note(note: Text)

  // These are about a note that's understood, but can't be followed in one variant.
  | fit_and_omit
  | fit_and_elsewhere
  | fit_without_only
  | several_values
  | value_of_other_kind(value: Text)

// These words are saved, as the top of this file says.
fn Cause.text(self) -> Text {
  match self {
    :miscounted(quantity, label_count) =>
      "The row's quantity is {quantity}, but it has {label_count.with_noun("label", "labels")}."
    :unreadable_reel(cell) => "The row's reel size is “{cell}”, which isn't a number such as 5000."
    :too_many_cells => "The row has more cells than there are headings."
    :misplaced_note(cell) => "“{cell}” may hold a variant note, which belongs in a Note column."

    :no_value => "The row has no value or part number."
    :unreadable_value(written, kind) =>
      "“{written}” can't be read as one {kind.title.lower_ascii()} value."
    :no_package => "Neither the list nor the layout gives its package."
    :two_packages(one, other) => "The row gives both {one} and {other} as its package."
    :rival_ratings(ratings) =>
      "It's rated both {ratings.map(rating => rating.text()).join(" and ")}."
    :rating_in_prose(column, rating) =>
      "The {column} mentions {rating.text()}, which isn't among the row's ratings."
    :rated_apart(note) =>
      "The note “{note}” may rate the row's parts differently. Give each part a row of its own."
    :shared_number(number, values, has_more) => {
      more = if has_more { " and others" } else { "" }
      "Its part number, {number}, is given to {values.join(" and ")}{more} too."
    }

    :mark_may_describe(mark) => "{mark} may mean that it isn't fitted, or may describe the part."
    :nc_may_be_closed => "NC may mean that it isn't fitted, or is normally closed."
    :nc_may_be_pin => "NC may mean that it isn't fitted, or that a pin isn't connected."
    :mark_in_unused_column(cell, heading) =>
      "“{cell}” is in the column “{heading}”, so it may not be for every variant."
    :mark_with_exception => "A cell says to omit it, and the note may make an exception."
    :mark_against_note => "The value says to omit it, and the note to fit it."

    :unknown_variant(note, words) =>
      "The note “{note}” isn't clear: “{words}” isn't one of the variants named in Paste."
    :unclear_note(note) => "The note “{note}” doesn't clearly say where the part is fitted."
    :loose_punctuation(note) => "The punctuation in “{note}” leaves unclear what goes with what."
    :remark_may_say_more(note, mention) =>
      "The note “{note}” may say more about {mention} than can be followed."
    :unfollowed_note(note) => "Its note is “{note}”."

    :fit_and_omit => "The note says both to fit it and to omit it."
    :fit_and_elsewhere => "The note says both to fit it and that it's only for another variant."
    :fit_without_only => "The note says to fit it on another variant, but not “only” there."
    :several_values => "The note gives it more than one value."
    :value_of_other_kind(value) =>
      "The note's “{value}” isn't a value that this kind of part can have."
  }
}

pub fn sentences(doubts: [Doubt]) -> Text { doubts.map(doubt => doubt.text).join(" ") }
