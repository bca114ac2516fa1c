// Why waits in several lists count as they would in one.

part of case_store

proof fn sizes_add_up(lists: [List<Wait>]) {
  claim lists.sum(waits => waits.size) == lists.flat_map(waits => waits).size

  if lists.size > 0 { sizes_add_up(lists[..lists.size - 1]) }
}
