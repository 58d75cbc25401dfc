// The Hint button, and what the dolphin has to say.
import ./actions
import ./game
import ./hints
import ./ids
import ./presses { click_counts_for_hint }
import ./rules/hint { Hint }
import ./thumbs { ThumbButton }

// A mouse doesn't give this the focus, or the Space that was meant to puff would press it again.
pub view HintButton() {
  <ThumbButton
    disabled={not hints.can_ask}
    on.mousedown.prevent={}
    on.press={if click_counts_for_hint(value) { actions.press_hint() }}
  >
    match hints.hint {
      none => "Hint"
      some(:raise_in(_, _)) => "Show me"
      some(:take_back(_)) => "Go back"
    }
  </ThumbButton>
}

pub view HintWords() {
  <div id={ids.hint_words} class="hint-words">
    <p role="status">
      if hints.hint is some(hint) {
        {describe(hint)}
      } else if hints.is_thinking {
        "The dolphin is thinking…"
      }
    </p>
    <p class="price" class.paid={game.dive.is_helped} aria-live="polite">
      if game.dive.is_helped {
        "This dive is helped, so it can win only the “Raise her” pearl."
      } else {
        "A hint is free. After Show me, a dive can win only the “Raise her” pearl."
      }
    </p>
  </div>
}

fn describe(hint: Hint) -> Text {
  match hint {
    :raise_in(breaths, _) =>
      "She can be raised in {breaths.with_noun("more breath", "more breaths")}."
    :take_back(breaths) =>
      "The dolphin can see no way from here. Take back {breaths.with_noun("breath", "breaths")}."
  }
}
