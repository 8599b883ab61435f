// Opens a saved ledger of any release, to read it or to change it.
part of ledger

// Takes a source that was opened to read, and checks all of it for damage. Corrections can go ahead
// meanwhile, and don't alter this ledger.
fn Ledger.checked(take source: Source) -> Ledger {
  var saved = store_of(source)
  saved.unlock()
  var ledger = Ledger.of(saved)
  ledger.store.check_rest()
  ledger
}

// Other changes wait until the ledger has been saved or dropped. If it's worn, it's also rebuilt in
// memory, and saving it then replaces the file, even if nothing else has changed.
pub fn Ledger.open_to_change(location: Location) -> Ledger {
  ledger = Ledger.of(store_of(:file(store.open_to_change(location))))
  if ledger.store.is_worn() { ledger.rebuilt() } else { ledger }
}

// A ledger of the first release has no store, so it's converted to one in memory.
fn store_of(take source: Source) -> Store {
  if not source.is_first_release() { return Store.of(source) }
  saved = LedgerV1.of(source.read_all())
  names = saved.student_names()
  image = image_of(saved.into_records(names.size()), names, Disqualifications.new())
  Store.replacing(source, image)
}

// The same ledger as if it had been written whole, without the parts that corrections have
// outdated.
fn Ledger.rebuilt(take self) -> Ledger {
  var worn = self
  records = worn.records(worn.all())
  worn.store.check_rest()
  names = worn.directory.names_of(directory.everyone(worn.directory.size))
  image = image_of(records, names, worn.catalog.disqualifications)
  Ledger.of(Store.replacing((take worn.store).into_source(), image))
}

fn Ledger.of(take store: Store) -> Ledger {
  catalog = bytes.try_decode<Catalog>(store.read([store.root()])[0]) else fail Unreadable.damaged
  (size, sorted_count) = (catalog.student_count, catalog.first_count)
  if sorted_count > size
      or catalog.name_pages.size != size.ceil_div(page_size)
      or catalog.rating_pages.size != sorted_count.ceil_div(page_size) {
    fail Unreadable.damaged
  }

  var pages = store.read(catalog.name_pages + catalog.rating_pages + catalog.rating_patches)
  var rating_pages = pages.split_off(catalog.name_pages.size)
  patches = rating_pages.split_off(catalog.rating_pages.size)
  latest = Latest { paged_count: sorted_count, pages: rating_pages, patches }
  Ledger { store, catalog, directory: Directory { size, sorted_count, pages }, latest }
}
