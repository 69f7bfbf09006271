// The saved data, and the changes that can be made to it. A change that fails is discarded whole.
import server/saved_state
import server/store
import ./books { Book }
import ./names { Name }
import ./rejection { Rejection }

const max_books = 10_000

pub type State { pub readonly books: store.Table<Name, Book> = store.Table(max_rows: max_books) }

pub State is store.Tables

pub const database = saved_state.Database<State>.new()

pub State is saved_state.Stored {
  fn rules(_before: State, _after: State, edit _tx: saved_state.Tx) {}
}

pub fn State.new() -> State { State {} }

// ## Books

// A book is never cut again, since that would change what its pieces' numbers mean.
pub fn State.add_book(edit self, title: Name, book: Book) {
  if @books.get(title) is some(known) {
    if known != book { fail Rejection.book_differs }
    return
  }

  if @books.size() >= max_books { fail Rejection.quota }
  @books.insert(title, book)
}
