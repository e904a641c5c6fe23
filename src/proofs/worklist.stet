part of worklist

spec fn is_in_code_order(items: [Item]) -> Bool {
  every j in 0..items.size {
    every i in 0..j {
      is_before_place(items[i], items[j].chapter, items[j].position)
    }
  }
}

// Whether `items` has just the sections that are due before a place in the code, in code order.
spec fn are_due_before(
  items: [Item],
  chapters: [Chapter],
  min_years: Int,
  chapter: Int,
  position: Int,
) -> Bool {
  is_in_code_order(items)
    and (every item in items {
      is_due(item, chapters, min_years) and is_before_place(item, chapter, position)
    })
    and every item: Item {
      if is_due(item, chapters, min_years) and is_before_place(item, chapter, position) {
        items.has(item)
      }
    }
}
