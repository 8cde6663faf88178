// Reads records and then a list, for the tests of what comes after that.
import ./accesses { Access }
import ./declarations
import ./scope { Scope }

pub fn parse(records: Str, list: Str) -> (Scope, List<Access>) {
  from list

  var names = declarations.parse(records) catch e { panic("{e}") }
  found = accesses.parse(edit names, list) catch e { panic("{e}") }
  (names, found)
}
