type Tag = Int where 0 <= it < 12

test "a new tag is never taken for a copy, and a recent one always is" (tags: List<Tag>) {
  var recent = Tags.new(3), taken_as_new = List<Int>()
  for tag in tags {
    if recent.add_recent(tag) {
      expect not taken_as_new.last_items(3).has(tag)
      taken_as_new.push(tag)
    } else {
      expect taken_as_new.has(tag)
    }

    expect recent.newer.size + recent.older.size <= 6
  }
}
