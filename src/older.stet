// The older Python module in legacy/. older.py answers the port by calling it.
import glue
import ./election { Election, Votes }

pub port Older {
  // Returns each district's votes for each party, in the election's order.
  total(election: Election) readonly -> List<List<Votes>> fails glue.LibraryError
}
