test "a reviewer's name comes from the file's name, or else from its folder's" {
  path = each("ann.txt", "in/ann", "report-ann.txt", "report (ann).md", "in/ann/report.txt")
  expect reviewer_names("drafts/report.txt", [path]) == ["ann"]
}

test "a name that only starts like the original's is kept whole" {
  expect reviewer_names("a.txt", ["ann.txt", "a-.txt", "../a.md", ".b"]) == ["ann", "a-", "a", ".b"]
}

test "two copies can't be from one reviewer" {
  expect reviewer_names("report.txt", ["ann.txt", "report-Ann.txt"]) fails Problem { .. }
}
