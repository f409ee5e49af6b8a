// Scrolling to the ceiling and the words about it. bedroom.css makes them fit the window together.

// Up to this width, style.css puts the notebook below the ceiling, and bedroom.css puts the words
// straight after the ceiling. A style sheet can't read this, so they all have to change together.
const narrow_window = "(max-width: 960px)"

// Shows the whole ceiling together with the words that have this id.
pub fn bring_into_sight(words: Str) {
  Window.scroll_into_view(words)

  // In a narrow window the ceiling goes to the top, so that a longer hint doesn't move its button.
  if Window.matches_media(narrow_window) {
    Window.scroll_to("ceiling")
  } else {
    Window.scroll_into_view("ceiling")
  }
}
