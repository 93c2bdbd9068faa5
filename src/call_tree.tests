// Place 0 is the stack a;b;f, place 2 is c;b;f, and place 1 is the group of both. Place 3 is g.
fn sample() -> CallTree {
  var tree = CallTree.new()
  tree.add_stack(0, "f;b;a;;", none)
  tree.add_group(1, 0, "f;b;".size)
  tree.add_stack(2, "f;b;c;;", 1)
  tree.add_stack(3, "g;;", none)
  tree
}

test "a row with one caller shares its place, and a row where stacks part is a group" {
  expect ["", "f;", "f;b;", "f;b;a;", "g;"].map(path => sample().follow(path).listing)
    == [:inside(none), :only(1), :inside(1), :only(0), :only(3)]
}

test "a new stack parts from the others after a whole frame" {
  expect sample().follow("ff;;") == Fork { size: 0, listing: :inside(none) }
  expect sample().follow("f;bb;;") == Fork { size: 2, listing: :only(1) }
  expect sample().follow("f;b;;") == Fork { size: 4, listing: :inside(1) }
  expect sample().follow("f;b;a;main;;") == Fork { size: 6, listing: :only(0) }
}

test "a stack is in one row of each table on its path, and in no other" {
  listings: List<Listing> = [:inside(none), :only(1), :inside(1), :only(0), :only(2), :only(3)]
  expect listings.map(listing => sample().row_of(0, listing)) == [1, 1, 0, 0, none, none]
}

test "a row has callers until its stacks run out of frames" {
  expect sample().has_callers(each("f;", "f;b;"))
  expect not sample().has_callers(each("f;b;a;", "f;b;a;;", "g;", "a plain name;"))
}
