// Which finger or mouse owns a drag, on the square and in the figure editor. A drag belongs to the
// pointer that began it, and until it ends no other can begin, move or end one.

// T is what the drawing needs to know about its drag.
pub type Grip<T> { owned: (Int, T)? = none }

pub fn Grip.new<T>() -> Grip<T> { Grip {} }

pub fn Grip.drag(self) -> read T? { @owned?.1 }

// The drag, if it's this pointer's.
pub fn Grip.drag_of(self, pointer_id: Int) -> read T? {
  if @owned?.0 == pointer_id { @drag() } else { none }
}

pub fn Grip.is_open_to(self, pointer_id: Int) -> Bool { @owned is none or @owned?.0 == pointer_id }

// Begins this pointer's drag, or brings it up to date.
pub fn Grip.set(edit self, pointer_id: Int, take drag: T) {
  require @is_open_to(pointer_id)

  @owned = (pointer_id, drag)
}

// Ends the drag and returns it, if it's this pointer's.
pub fn Grip.release(edit self, pointer_id: Int) -> T? {
  if @is_open_to(pointer_id) { @end() } else { none }
}

// Ends the drag and returns it, whoever owns it.
pub fn Grip.end(edit self) -> ignorable T? {
  (_, drag) = try @owned.take()
  drag
}
