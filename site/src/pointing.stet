// Which of the pointers that are down is using the tool, and which are moving the paper.
import extra/gestures { Motion, Pointers }

// The pointer that has the pencil or the eraser.
pub data Holder { id: Int, is_pen: Bool }

// `movers` has the fingers that are down, or the mouse while its middle button is.
pub type Pointing { pub readonly holder: Holder? = none, movers: Pointers = Pointers.new() }

pub fn Pointing.new() -> Pointing { Pointing {} }

pub fn Pointing.has_tool(self, event: PointerEvent) -> Bool { @holder?.id == event.id }

// Returns true if this pointer takes the tool.
pub fn Pointing.press(edit self, event: PointerEvent) -> Bool {
  // Only a tip or the main button draws, and a stylus's tip always does.
  claim if result {
    event.button == 0 and @holder == Holder { id: event.id, is_pen: event.pen }
  }

  claim if event.pen and not event.touch and event.button == 0 { result }

  // A hand that rests on the screen beside a stylus is ignored.
  claim if event.touch and (old @holder)?.is_pen == true {
    not result and identical(self, old self)
  }

  if event.touch and @holder?.is_pen == true { return false }

  // A hand that landed first would otherwise drag the paper between strokes.
  if event.pen { @movers = Pointers.new() }
  if event.touch or event.button == 1 { @movers.press(event) }
  if @movers.count() > 1 and not event.pen {
    @holder = none
    return false
  }

  if event.button != 0 { return false }
  @holder = Holder { id: event.id, is_pen: event.pen }
  true
}

// How this moves the paper, if it does.
pub fn Pointing.move(edit self, event: PointerEvent) -> Motion? {
  // The paper never moves under the tool.
  claim @holder == old @holder and (@holder is none or result is none)

  motion = @movers.move(event)
  if @holder is none { motion } else { none }
}

// Call this when a pointer lifts or is interrupted. It returns true if that one had the tool.
pub fn Pointing.release(edit self, event: PointerEvent) -> Bool {
  claim result == ((old @holder)?.id == event.id)
  claim if result { @holder is none } else { @holder == old @holder }

  @movers.cancel(event)
  if not @has_tool(event) { return false }
  @drop_tool()
  true
}

pub fn Pointing.drop_tool(edit self) { @holder = none }
