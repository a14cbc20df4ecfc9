// A column of the responses that the command line names as a question.

// With `only_whether`, which --whether sets, all the answers that were given count as one.
pub data Column { name: Text, only_whether: Bool = false }
