// The one draft that's saved in this browser.
import storage
import ./making/draft { Draft, bare }
import ./making/layout { Edit }

live saved = storage.slot("draft", Draft { start: bare })

pub live start = @saved.value.start

pub fn change_layout(change: Edit) { @saved.change(it => it.change_layout(change)) }
