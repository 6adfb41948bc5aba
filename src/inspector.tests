import ./layout { bag, item }

const key = item(:red, :key)
const inner = bag('B', :blue, :bags, [key])
const outer = bag('A', :tan, :bags, [item(:gold, :hat), inner])

fn search(forbids: Label, depth: Size) -> Thing? {
  Inspector { name: "Pym", forbids, depth }.search(outer)
}

test "a search goes as deep as the inspector opens bags, and no deeper" {
  expect search(:colored(:tan), 0) == outer and search(:colored(:blue), 0) is none
  expect search(:colored(:blue), 1) == inner and search(:any_of(:key), 1) is none
  expect search(:any_of(:key), each(2, 3)) == key
}

test "an inspector who forbids bags holding a key needn't open one to tell" {
  expect search(:bags_holding(:key), 0) == outer
}
