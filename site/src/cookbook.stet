// Tonight's recipe, for a player who asks for it.
import icons { Icon }
import ./game
import ./rules/marks { Mark }
import ./rules/recipe { Progress, Step }

live progress = recipe.progress(game.supper)
live is_too_soon = recipe.has_step_too_soon(game.supper)

// The sizes that the gauge marks.
pub live marked: Map<Size, Mark> = if game.shows_recipe { marks.marks(game.supper) } else { Map() }

fn toggle() {
  game.toggle_recipe()
  Window.scroll_into_view("recipe")
}

pub view Recipe() {
  <section id="recipe" class="recipe" aria-label="Recipe">
    <button aria-expanded={game.shows_recipe} on.click={toggle()}>
      <Icon name={icons.scroll_text}/>
      if game.shows_recipe { "Hide the recipe" } else { "Show the recipe" }
    </button>
    if game.shows_recipe {
      steps = game.supper.night().recipe
      <ol>
        for at, step in steps key at {
          is_next = @progress is :on_step(next, _) and next == at
          <li aria-current={if is_next { some("step") } else { none }}>
            {wording(step)}
          </li>
        }
      </ol>
      <p role="status" class.strayed={@progress == :strayed}>
        if @is_too_soon { <b>"A step came too soon, so the recipe may not win. "</b> }
        {guidance(steps, @progress)}
      </p>
    }
  </section>
}

fn wording(step: Step) -> Text {
  match step {
    :pour(size) => "Pour {size}"
    :chase(first, second) => "{first} chased by {second}"
  }
}

fn guidance(steps: [Step], progress: Progress) -> Str {
  match progress {
    :strayed => "Start over to follow the recipe."
    :finished => "That’s every step."
    :on_step(_, _) if steps.any(step => step is :chase(_, _)) =>
      "Let the stairs clear before each step. In a chase, hold the lid again at once."
    :on_step(_, _) => "Let the stairs clear before each step."
  }
}
