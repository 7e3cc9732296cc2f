// What the window's width means for the page. The numbers follow the columns in style.css.
var width = Window.size().0

pub live is_one_column = @width <= 1100

// The width to lay the diagram out for. It needn't be exact, since the drawing is scaled to fit.
pub live diagram_width = if @is_one_column { @width - 25 } else { (@width - 375).clamp(940, 1125) }

task follow_window {
  loop {
    await Window.wait_for(["resize"])
    @width = Window.size().0
  }
}

// In one column, the panel for the selected block is probably out of sight.
pub fn reveal_inspector() {
  if @is_one_column { Window.scroll_into_view("inspector") }
}
