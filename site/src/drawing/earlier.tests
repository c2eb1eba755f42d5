import ../testing/links { bow_tie_link, older_bow_tie_link }

const triangle = "23~250.430_650.230_650.430"

test "a drawing that's kept again moves to the front, and pushes none out" {
  var earlier = Earlier("9\n8\n7\n6\n5\n4\n3\n2\n1\n0")
  earlier.keep("4")
  expect earlier.links.join("") == "4987653210"
  earlier.keep("x")
  expect Earlier(earlier.text()).links.join("") == "x498765321"
}

test "a damaged line leaves the other drawings" {
  earlier = Earlier("{triangle}\n\n34~250.430\n{bow_tie_link}\n{triangle}")
  expect earlier.drawings().map(link.write) == [triangle, bow_tie_link]
}

test "no example is kept, and nor is text that's damaged" {
  expect to_keep(link.write(each(Example.all).diagram()), triangle, none) is none
  expect to_keep(each("", "nonsense"), triangle, none) is none
}

test "a drawing that an older build saved is kept just when another replaces it" {
  expect to_keep(older_bow_tie_link, triangle, none) == bow_tie_link
  expect to_keep(older_bow_tie_link, triangle, bow_tie_link) is none
  expect to_keep(older_bow_tie_link, bow_tie_link, none) is none
}
