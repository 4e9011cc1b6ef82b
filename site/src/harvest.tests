import ./growing
import ./notches
import ./tables { Club, table_of }

test "a basket keeps its name as the saw goes down, and no two have the same" (club: Club) {
  table = club.table()
  tree = growing.grow(table)
  var before = List<Crop>()
  for height in notches.notches(tree) {
    crops = harvest(table, tree, height, :members)
    expect Set.of(crops.map(crop => crop.title())).size == crops.size
    for earlier in before {
      expect crops.any(
        crop => crop.title() == earlier.title() and crop.names[0] == earlier.names[0]
      )
    }

    before = crops
  }
}

test "the fruits come round again with a number" {
  table = table_of(["3"; 12])
  titles = harvest(table, growing.grow(table), -1, :members).map(crop => crop.title())
  expect titles.has("The Apples") and titles.has("The Blueberries 2")
}
