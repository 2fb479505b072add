// The drawings of the marks.
import ../../share/marks { Dye, MarkKind, Spot }

// A mark by itself, as in a list.
pub view MarkIcon(kind: MarkKind, dye: Dye) {
  <svg class="mark-icon" viewBox="-28 -28 56 56" aria-hidden="true">
    <Shape kind={kind} dye={dye}/>
  </svg>
}

// A mark in its place, inside a CoatPicture. Each place has its own tilt, so that two marks of one
// kind don't look stamped.
pub view PlacedMark(
  kind: MarkKind,
  dye: Dye,
  spot: Spot,
  number: Int? = none,
  is_ringed: Bool = false,
) {
  <g class="mark" class.ringed={is_ringed} transform="translate({spot.x} {spot.y})">
    if is_ringed { <circle class="ring" r="33"/> }
    <g transform="rotate({(spot.x + spot.y * 7) % 50 - 25})"><Shape kind={kind} dye={dye}/></g>
    if number is some(shown) {
      <circle class="tag" cx="20" cy="-20" r="10"/>
      <text x="20" y="-20">"{shown}"</text>
    }
  </g>
}

view Shape(kind: MarkKind, dye: Dye) {
  <g class="shape-{kind.name}" color={dye.color}>
    match kind {
      :stain => {
        <path
          class="wash"
          d="M-17-8c-4-10 8-14 13-9s10-6 16-1-2 9 5 13 2 15-6 14-4 12-13 10-3-9-11-9-12-8-4-18z"
        />
        <path
          class="wash"
          d="M-9-4c2-8 14-7 16 0s-3 12-9 11-9-5-7-11zM16 16a3 3 0 1 0 .1 0zM-20 14a2 2 0 1 0 .1 0z"
        />
      }
      :patch => {
        <rect class="solid" x="-19" y="-18" width="38" height="36" rx="4"/>
        <path class="plaid" d="M-7-17v34M7-17v34M-18-6h36M-18 6h36"/>
        <path
          class="thread"
          d="M-10-21v6M0-21v6M10-21v6M-10 15v6M0 15v6M10 15v6M-22-8h6M-22 8h6M16-8h6M16 8h6"
        />
      }
      :rip => {
        <path class="solid" d="M-23 14l8-14 5 1 3-11 7 2 6-9 17-1-9 11 1 6-9 2-2 9-9-2-4 8z"/>
        <path class="thread" d="M-16 10l10-9 5 1 6-9 10-6M-4 9l2 9M9 0l6 8M-10-4l-6-7"/>
      }
      :scorch => {
        <path class="soot" d="M-22 0c0-13 10-21 21-20s23 6 23 19-9 22-22 21-22-8-22-20z"/>
        <path class="char" d="M-10-3l5-7 7 2 7-1 2 8-3 8-8 3-8-5z"/>
      }
      :darn => {
        <ellipse class="soot" rx="14" ry="13"/>
        <path
          class="yarn"
          d="M-12-12v24M-6-17v34M0-19v38M6-17v34M12-12v24M-13-12h26M-18-6h36M-20 0h40M-18 6h36M-13 12h26"
        />
      }
      :badge => {
        <circle class="solid" r="18"/>
        <path class="star" d="M0-12l3.5 7.5 8 1-6 5.5 1.5 8-7-4-7 4 1.5-8-6-5.5 8-1z"/>
      }
    }
  </g>
}
