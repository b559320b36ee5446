// How each microphone's line is drawn, on the page and in the picture. The dashes tell them apart
// where the colors can't, as on paper.

pub table Pen | color: Literal | on_dark: Literal | dashes: Literal {
  blue        | "#2563eb"      | "#60a5fa"        | "none"
  green       | "#15803d"      | "#4ade80"        | "8 5"
  red         | "#dc2626"      | "#f87171"        | "0.5 4.5"
  purple      | "#9333ea"      | "#c084fc"        | "10 4.5 0.5 4.5"
  amber       | "#ca8a04"      | "#facc15"        | "18 5"
  cyan        | "#0891b2"      | "#22d3ee"        | "3 5"
  pink        | "#ec4899"      | "#f9a8d4"        | "9 4 0.5 4 0.5 4"
  brown       | "#78350f"      | "#d6b08c"        | "16 5 4 5"
}

// A microphone keeps its pen when others are unticked.
pub fn pen_for(column: Int) -> Pen { Pen.all[column] }
