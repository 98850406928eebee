// The picture's colors. Whatever a color means is also said in words, so it prints well in gray.
pub const ink = "#22303c"
pub const faint_ink = "#5b6875"
pub const rule = "#d9d3c7"
pub const page = "#f3efe6"
pub const paper = "#ffffff"
pub const wall = "#fffaf0"
pub const roof = "#4f6d86"
pub const faded = "#c3c8cd"
pub const ring = "#7048b5"
pub const highlight = "#ffd84d"

// A dark color for text and outlines, and a pale one to go behind it.
pub table Tone | dark: Str | pale: Str {
  plain        | "#5b6875" | "#eef1f4"
  good         | "#17663f" | "#dcf2e3"
  pending      | "#7d4b00" | "#ffedc2"
  bad          | "#b3261e" | "#fde4e1"
}
