import graph

fn linked(ring_count: Size, pairs: [(Int, Int)]) -> Links {
  var links = Links(ring_count)
  for (a, b) in pairs { links.add(a, b) }
  links
}

fn plan_all(links: Links) -> List<Step> {
  plan(links, nothing_woven(links), List.filled(links.partners.size, true))
}

fn outline(steps: [Step]) -> Text { steps.map(step => "{step.ring}{step.through}").join(" ") }

test "a loop is closed by its last ring" {
  expect outline(plan_all(linked(4, [(3, 0), (0, 1), (1, 2), (2, 3)]))) == "0[] 1[0] 2[1] 3[0, 2]"
}

test "a ring waits until there's something for it to go through" {
  expect outline(plan_all(linked(4, [(0, 3), (1, 3), (1, 2)]))) == "0[] 3[0] 1[3] 2[1]"
}

test "one part is finished before the next is started" {
  expect outline(plan_all(linked(5, [(0, 2), (1, 4)]))) == "0[] 2[0] 1[] 4[1] 3[]"
}

test "a ring that's left out isn't added, and what it joined falls apart" {
  stays = [false, true, false, true, true]
  var links = linked(5, [(0, 1), (1, 2), (2, 3), (3, 4)])
  links.keep_among(stays)
  expect outline(plan(links, nothing_woven(links), stays)) == "1[] 3[] 4[3]"
}

// Plans the rings from `first` up to `end`, when those before them are woven.
fn plan_range(links: Links, first: Int, end: Int) -> List<Step> {
  is_there = List.filled_by(links.partners.size, ring => ring < first)
  is_wanted = List.filled_by(links.partners.size, ring => first <= ring < end)
  plan(links, is_there, is_wanted)
}

test "rings that go through earlier work come before a loose one" {
  links = linked(6, [(0, 5), (1, 4), (3, 4)])
  expect outline(plan_range(links, 2, 6)) == "4[1] 3[4] 5[0] 2[]"
}

test "a ring doesn't wait for one that isn't wanted yet, which makes their link later" {
  links = linked(4, [(0, 3), (1, 3), (1, 2)])
  expect outline(plan_range(links, 0, 3)) == "0[] 1[] 2[1]"
  expect outline(plan_range(links, 3, 4)) == "3[0, 1]"
  expect plan_range(links, 2, 2).is_empty()
}

type Number = Int where 0 <= it < 8

test "only the first ring of each part is loose" (pairs: List<(Number, Number)>) {
  var links = Links(8), parts = graph.UnionFind.new(), expected = 8
  for (a, b) in pairs {
    if a == b { continue }
    links.add(a, b)
    if parts.union(a, b) { expected -= 1 }
  }

  expect part_count(plan_all(links)) == expected
}
