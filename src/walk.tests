import ./helpers { at, layout_of, tree_of }

test "a walk gives each folder after its contents, and they may be removed as it goes" {
  var tree = tree_of("/home/d/ /home/d/z=1 /home/d/e/ /home/d/e/b=1 /home/d/e/a/ /home/d/a=1")
  var walk = Walk.through(at("/home/d")), places = List<Text>()
  removes = each(true, false)
  while not walk.is_over() {
    place = walk.next(tree, 0)
    places.push("{place}")
    if removes { tree.remove(place) }
  }

  expect places.join(" ") == "/home/d/a /home/d/e/a /home/d/e/b /home/d/e /home/d/z /home/d"
  expect layout_of(tree).is_empty() == removes
}

test "a walk takes a large folder in order, and holds little of it" {
  size = each(0, 1, 63, 64, 65, 640)
  var tree = tree_of("/home/d/"), walk = Walk.through(at("/home/d"))
  for i in 0..size { tree.create(at("/home/d/{i * 7919 % 1000}"), :file(0, "")) }
  budget = each(0, 100_000)
  for expected in tree.contents(at("/home/d")) {
    expect walk.next(tree, budget) == expected
    expect walk.levels[0].listed.size <= size / 64 + budget / 8192
  }

  expect walk.next(tree, 0) == at("/home/d") and walk.is_over()
}

test "a walk holds little of a folder, whatever its shape" {
  set_time_limit(120s)
  (depth, width, budget) = (each(1, 10, 80), each(1, 30, 100), each(0, 100_000, 1 << 20))
  is_folder_first = each(true, false)
  var tree = tree_of(""), folder = "/home"
  for _ in 0..depth {
    folder.add(if is_folder_first { "/a" } else { "/z" })
    tree.create(at(folder), :folder)
    for i in 0..width {
      tree.create(at("{folder}/{"{i}".pad_start(255, 'f')}"), :file(0, ""))
    }
  }

  // That's a small share of the names and of its budget, and about one path.
  allowed = (depth * width * 255 + budget) / 32 + 2 * path.max_path_size
  var walk = Walk.through(at("/home")), places = Set<Text>()
  while not walk.is_over() {
    expect places.add("{walk.next(tree, budget)}")
    held = walk.levels.sum(level => level.listed.sum(name => name.size) + (level.rest?.size else 0))
    expect held <= allowed
  }

  expect places.size == 1 + depth * (1 + width)
}

test "with no budget, a walk holds even less" {
  var tree = tree_of("/home/d/"), walk = Walk.through(at("/home/d"))
  for i in 0..1024 { tree.create(at("/home/d/{i}"), :file(0, "")) }
  _ = walk.next(tree, 0)
  expect walk.levels[0].listed.size == 1024 / 256
}
