// The shape of some terms, with nothing of the user's types in it. A node is known by its position
// in a list.

// A constructor's children are next to each other, after it. A variable has none, and `first_use`
// is the one node that stands for all of its occurrences.
pub data Node { first_child: Size = 0, child_count: Size = 0, first_use: Size? = none }

pub fn Node.is_variable(self) -> Bool { @first_use is not none }
