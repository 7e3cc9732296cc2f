// New blocks, parts and offers get the lowest ids that are free. So once one has gone, its id can
// pass to another.

pub fn free_ids(used: [Int], count: Size) -> List<Int> {
  claim result.size == count and every id in result { not used.has(id) }

  var found = List<Int>(), id = 0
  while found.size < count {
    if not used.has(id) { found.push(id) }
    id += 1
  }

  found
}

pub fn first_free(used: [Int]) -> Int {
  claim not used.has(result)

  free_ids(used, 1)[0]
}
