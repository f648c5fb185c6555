import ../inputs { zeros }

test "a queue agrees with a plain list, and holds at most twice its bytes after an add" (
  steps: List<(List<u8>, u8)>,
) {
  var queue = Queue.of([]), model = List<u8>()
  for (added, removed) in steps {
    queue.add(added)
    model.extend(added)
    expect queue.bytes() == model and queue.buffer.size <= 2 * model.size

    count = Int(removed) % (model.size + 1)
    queue.remove_first(count)
    model.remove_range(0, count)
    expect queue.bytes() == model and queue.size() == model.size
  }
}

test "a long queue isn't moved for each few bytes that leave it" {
  var queue = Queue.of(zeros(1000)), moves = 0
  for _ in 0..1000 {
    queue.remove_first(4)
    queue.add("abcd")
    if queue.start == 0 { moves += 1 }
  }

  expect moves == 4
}
