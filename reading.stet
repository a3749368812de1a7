// Reads the editions, past and present.

part of editions

// What was published as of one edition. It borrows the catalog, so it costs nothing to make.
pub type Edition<T: Owned> { pub readonly number: Size, history: read History<T> }

// Returns the edition with this number, or none if there isn't one yet.
pub fn Catalog.edition(self, number: Int) -> Edition<T>? {
  claim (result is not none) == (0 <= number <= @history.latest)
  claim if result is some(edition) {
    edition.number == number
      and edition.restored_from() == @history.restores.get(edition.number)
      and every id: Text { identical(edition.get(id), @history.at(edition.number, id)) }
  }

  if not 0 <= number <= @history.latest { return none }
  Edition { number, history: @history }
}

// Returns the item's revision in this edition, or none if it was unpublished then.
pub fn Edition.get(self, id: Str) -> read Revision<T>? {
  from self

  @history.at(@number, id)
}

// Returns the number of the edition that this one was restored from, or none if it's no restore.
pub fn Edition.restored_from(self) -> Size? { @history.restores.get(@number) }

// Returns the id of every item in this edition, sorted.
pub fn Edition.ids(self) -> List<Text> {
  claim result.is_sorted() and has_no_repeats(result)
  claim every id: Text { result.has(id) == (@get(id) is not none) }

  @history.ids_in(@number)
}
