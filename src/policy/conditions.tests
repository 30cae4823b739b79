import filters { Value }

const state: Record = Map.of_pairs([("yes", Value.bool(true)), ("no", Value.bool(false))])

type Tree = yes | no | unknown | all_of(Trees) | any_of(Trees) | none_of(Trees)
type Trees = List<Tree> where it.size <= 4

fn Tree.filter(self) -> Filter {
  match self {
    :yes => filters.compare("yes", :equal, :bool(true))
    :no => filters.compare("no", :equal, :bool(true))
    :unknown => filters.compare("yes", :equal, :int(1))
    :all_of(parts) => :all_of(parts.map(part => part.filter()))
    :any_of(parts) => :any_of(parts.map(part => part.filter()))
    :none_of(parts) => :none_of(parts.map(part => part.filter()))
  }
}

test "comparisons are joined just as `filters` would join them" (tree: Tree) {
  expect answer(tree.filter(), state) == tree.filter().matches(state)
}

test "the deepest condition that can be read has its answer" {
  (last, expected) = each(("yes", some(true)), ("no", some(false)), ("yes != 1", none))
  deepest = filters.parse("no or yes and {"(no or yes and ".repeat(100)}{last}{")".repeat(100)}")
  expect answer(deepest, state) == expected and deepest.matches(state) == expected
}
