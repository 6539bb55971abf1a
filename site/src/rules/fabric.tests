test "every collection has six different colors" {
  for collection in Collection.all {
    expect Set.of(collection.fabrics().map(it => it.color.rgba)).size == 6
  }
}

test "a fabric with no name still has a title" {
  var stash = Collection.hearth.fabrics()
  stash[1].name = "  "
  expect title(stash, 0) == "Madder #1" and title(stash, 1) == "Fabric #2"
}
