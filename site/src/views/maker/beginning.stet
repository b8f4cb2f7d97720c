// A dialog that leads to the draft, or begins a new one.
import router
import ../../address
import ../../editing
import ../../levels/course
import ../../making/draft { bare, start_of }
import ../../making/layout { Layout }
import ../../workshop
import ../titled_dialog { TitledDialog }

pub view Beginning(on.close) {
  // A made level can be copied while it's open.
  live sources = match address.open_level {
    some(open) if open.kind is :made(_) => course.levels + [open]
    else => course.levels
  }

  var source = @sources.find_where(other => other.id == address.open_level?.id) else 0

  action begin(start: Layout) {
    skip if running

    if not await workshop.begin(start) { return }
    editing.choose(none)
    router.push("?level=draft")
    await on.close()
  }

  <TitledDialog title="Begin a level" on.close={on.close()}>
    <div class="stack">
      if workshop.has_draft {
        <a class="button primary" href="?level=draft" autofocus on.click={on.close()}>
          "Go on with your draft"
        </a>
      }
      <button on.click={begin(bare)}>"Begin with just p and q"</button>
      <label>
        "Level to copy"
        <select value={edit @source}>
          for at, choice in @sources key at {
            <option value="{at}">
              if choice.kind is :built_in { "{at + 1}. {choice.title}" } else { "This level" }
            </option>
          }
        </select>
      </label>
      <button
        on.click={if @sources.get(@source) is some(copied) { begin(start_of(copied.puzzle)) }}
      >
        "Begin with a copy"
      </button>
    </div>
  </TitledDialog>
}
