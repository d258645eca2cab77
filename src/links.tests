test "a link that's stated again, from either end, is still one link" {
  var links = Links(3)
  links.add(0, 1)
  links.add(2, 1)
  links.add(1, 0)
  links.add(0, 1)
  expect links.partners == [[1], [0, 2], [1]]
}
