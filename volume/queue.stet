// Bytes that leave in the order that they came, and can be read as one slice.

must not panic

// The bytes before `start` have left.
pub type Queue { buffer: List<u8>, start: Size } where start <= buffer.size

pub fn Queue.of(bytes: [u8]) -> Queue { Queue { buffer: copy bytes, start: 0 } }

pub inline fn Queue.bytes(self) -> [u8] { @buffer[@start..] }

pub inline fn Queue.size(self) -> Size { @buffer.size - @start }

pub fn Queue.add(edit self, bytes: [u8]) {
  claim @bytes() == (old self).bytes() + bytes

  // The bytes only move down once as many have left, so a long queue costs no more for each byte
  // than a short one.
  if @start >= @size() { @buffer.remove_range(0, replace(edit @start, 0)) }

  @buffer.extend(bytes)
}

pub fn Queue.remove_first(edit self, count: Size) {
  require count <= @size()
  claim @bytes() == (old self).bytes()[count..]

  @start += count
}
