// The draft's words, its goal, and its link.
import browser
import icons { Icon }
import ../../making/design { is_brief, is_title, longest_brief, longest_title }
import ../../making/solution { Solution }
import ../../words
import ../../workshop
import ../pieces { Diagram }

pub view Sharing() {
  <section class="sharing">
    <h3 class="eyebrow">"Share it"</h3>
    <label>
      "Title"
      <input
        value={workshop.title}
        aria-invalid={not is_title(workshop.title)}
        on.input={workshop.set_title(value)}
      />
    </label>
    <label>
      "Brief"
      <textarea
        value={workshop.brief}
        aria-invalid={not is_brief(workshop.brief)}
        on.input={workshop.set_brief(value)}
      ></textarea>
    </label>
    if workshop.packed is some(packed) {
      <Link key={packed} packed={packed}/>
    } else {
      <p class="obstacle muted" role="status">{obstacle()}</p>
    }
  </section>
  if workshop.declared is some(solution) { <DeclaredGoal solution={solution}/> }
}

view DeclaredGoal(solution: Solution) {
  task follow_solution {
    restart on solution

    await workshop.find_par()
  }

  puzzle = solution.won.puzzle

  <section class="goal">
    <h3 class="eyebrow">
      if workshop.finished is some(made) {
        "Goal, with {words.par(made)}"
      } else {
        "Goal, finding its par…"
      }
    </h3>
    <Diagram
      floor={puzzle.floor}
      memory={puzzle.goal}
      role="img"
      aria-label={words.description(puzzle.goal)}
    />
  </section>
}

fn obstacle() -> Text {
  if not is_title(workshop.title) {
    "A title has 1 to {longest_title} characters, and this has {workshop.title.char_count()}."
  } else if not is_brief(workshop.brief) {
    "A brief has up to {longest_brief} characters, and this has {workshop.brief.char_count()}."
  } else {
    "There will be a link here once you’ve set the goal."
  }
}

view Link(packed: Text) {
  var page_address = window.origin + window.location.pathname
  var answer = ""
  live whole = "{@page_address}?level=made#{packed}"

  action copy_link() {
    skip if running

    @answer = if await Clipboard.write(@whole) {
      "Copied."
    } else {
      "This browser wouldn’t copy it, so copy it from the field."
    }
  }

  <label>"Link" <input readonly value={@whole}/></label>
  <div class="row">
    <button on.click={copy_link()}><Icon name={icons.link}/>"Copy link"</button>
    <a class="button" href="?level=made#{packed}"><Icon name={icons.play}/>"Try it"</a>
    <small role="status">{@answer}</small>
  </div>
}
