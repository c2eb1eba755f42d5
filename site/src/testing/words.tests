// What the page says, where several test files need it. It's spelled out here and not imported, so
// that a slip in the page's wording fails a test.

// Headlines of the line below the drawing.
pub const plain_hint = "Drag the rope, or one of its points."
pub const pen_hint = "Draw a loop in one stroke."
pub const now_colorable = "Now three-colorable."
pub const no_longer_colorable = "No longer three-colorable."
pub const rope_was_cut = "The rope passed through itself."

// Toasts.
pub const too_close = "No point was added, since it would lie within 5 units of its neighbor."
pub const damaged_link = "That link is damaged, so this isn't the drawing that was in it."

// The label of the box under "From a code".
pub const code_box = "Gauss, DT or PD code"
