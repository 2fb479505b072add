// What a cousin can leave on a coat, and what they write about it.
import json { Json }

pub table MarkKind | label: Str {
  stain            | "Stain"
  patch            | "Patch"
  rip              | "Rip"
  scorch           | "Scorch"
  darn             | "Darn"
  badge            | "Badge"
}

pub table Dye | label: Str | color: Literal {
  berry       | "Berry"    | "#7b2456"
  tomato      | "Tomato"   | "#c9302c"
  mustard     | "Mustard"  | "#f0c02e"
  grass       | "Grass"    | "#2f6b34"
  ink         | "Ink"      | "#24407e"
  chalk       | "Chalk"    | "#f6f1e4"
}

// There's a place for every turn of the longest game, and one over. `x` and `y` are in the drawing,
// and left and right are as one looks at it.
pub table Spot   | label: Str       | x: Int | y: Int {
  hood           | "Hood"           | 200    | 58
  left_shoulder  | "Left shoulder"  | 118    | 120
  right_shoulder | "Right shoulder" | 282    | 120
  left_chest     | "Left chest"     | 150    | 182
  right_chest    | "Right chest"    | 250    | 182
  left_elbow     | "Left elbow"     | 86     | 218
  right_elbow    | "Right elbow"    | 314    | 218
  left_side      | "Left side"      | 146    | 252
  right_side     | "Right side"     | 254    | 252
  left_cuff      | "Left cuff"      | 63     | 300
  right_cuff     | "Right cuff"     | 337    | 300
  left_pocket    | "Left pocket"    | 146    | 328
  right_pocket   | "Right pocket"   | 254    | 328
  left_hem       | "Left hem"       | 132    | 396
  front_hem      | "Front hem"      | 200    | 392
  right_hem      | "Right hem"      | 268    | 396
}

pub type Description = Text
  where not it.is_blank() and it.char_count() <= 80,
    "Say what it looks like, in up to 80 characters."

pub type TaleText = Text
  where not it.is_blank() and it.char_count() <= 600, "Tell the tale, in up to 600 characters."

// This is all that later cousins inherit. It's sent just as it's saved, so put no secret in it.
pub data Mark { kind: MarkKind, dye: Dye, spot: Spot, description: Description }

pub Mark is Json
