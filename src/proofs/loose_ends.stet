// What the list of loose ends says about a game's calls.
part of loose_ends

import ../game { Game, pages_have_the_prompts, presses_leave_arrows, was_pressed, was_read_out }

// An option is a loose end exactly when it's been read out and never pressed there.
pub proof fn loose_ends_are_the_untried(game: Game, menu: Place, prompt: Prompt) {
  spec is_listed = any end in list(game.notebook) { end.menu == menu and end.prompt == prompt }

  claim is_listed
    == (was_read_out(game, menu, prompt) and not was_pressed(game, menu, prompt.button))

  presses_leave_arrows(game, menu, prompt.button)
  pages_have_the_prompts(game, menu, prompt)
  prove every page in game.notebook.pages() {
    if page.recording.place == menu
        and page.recording.prompts.has(prompt)
        and not was_pressed(game, menu, prompt.button) {
      is_listed
    }
  } by {
    end = LooseEnd { menu, prompt, route: page.route }
    prove list(game.notebook).has(end)
  }
}
