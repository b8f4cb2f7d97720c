// How the page puts boxes and arrows into sentences.
import ./rules/memory { Memory }
import ./rules/reach { Arrow, is_handle }

// An arrow's name, such as "p" or "A.next".
pub fn name(arrow: Arrow) -> Text {
  if is_handle(arrow.owner) { "{arrow.owner}" } else { "{arrow.owner}.{arrow.field.name}" }
}

pub fn statement(arrow: Arrow) -> Text { "{name(arrow)} points at {arrow.target}" }

pub fn description(memory: Memory) -> Text { memory.arrows.map(statement).join(", ") }
