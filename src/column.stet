// A column of the responses that the command line names as a question.
import ./cleaning { cleaned }

pub type Column {
  pub readonly name: Text,          // Already cleaned, since only `new` can make a Column.
  pub readonly only_whether: Bool,  // Set by --whether. All the answers given then count as one.
}

pub fn Column.new(name: Str, only_whether: Bool = false) -> Column {
  claim result.name == cleaned(name) and result.only_whether == only_whether

  Column { name: cleaned(name), only_whether }
}
