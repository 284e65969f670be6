// A short list for each event, all packed into one allocation.

// A row has the items from `start` up to `start + size`, and can grow in place to `capacity`.
type Span { start: Size, size: u32, capacity: u32 }

pub type Rows<T: Plain> { spans: List<Span>, items: List<T> }

// Makes an empty row for each capacity, side by side. `blank` fills the unused room.
pub fn Rows.new(capacities: [u32], take blank: T) -> Rows<T> {
  var spans = List<Span>(), start = 0
  spans.reserve(capacities.size)
  for capacity in capacities {
    spans.push(Span { start, size: 0, capacity })
    start += capacity
  }

  Rows { spans, items: List.filled(start, blank) }
}

pub inline fn Rows.row(self, row: Int) -> [T] {
  span = @spans[row]
  @items[span.start..span.start + span.size]
}

// A full row moves to the end and doubles, so the holes that it leaves add up to less than its
// room.
pub fn Rows.push(edit self, row: Int, take item: T) {
  edit span = @spans[row]
  if span.size == span.capacity {
    start = @items.size
    span.capacity = max(2 * span.capacity, 2)
    @items.grow_by(span.capacity, item)
    for i in 0..span.size { @items[start + i] = @items[span.start + i] }
    span.start = start
  }

  @items[span.start + span.size] = item
  span.size += 1
}

// Removes the first match from a row, which has to have one. The row's last item takes its place.
pub fn Rows.remove_where(edit self, row: Int, matches: fn(T) -> Bool) {
  at = @row(row).find_where(matches) else panic("the item is in its row")
  edit span = @spans[row]
  span.size -= 1
  @items[span.start + at] = @items[span.start + span.size]
}
