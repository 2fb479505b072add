// The drawing of a coat on its hanger.
import ../../share/game { Cloth }

// `children` are drawn over the coat, in the same coordinates.
pub view CoatPicture(cloth: Cloth, children: view()) {
  <svg class="coat" viewBox="0 0 400 450" aria-hidden="true" style.color={cloth.color}>
    <path class="hook" d="M200 46V32c0-7 12-7 12-16a11 11 0 0 0-22-1"/>
    <path class="cloth" d="M146 88C140 54 166 40 200 40s60 14 54 48z"/>
    <path class="lining" d="M160 76c4-26 76-26 80 0v14l-40 40-40-40z"/>
    <CoatHalf/>
    <g transform="matrix(-1 0 0 1 400 0)"><CoatHalf/></g>
    <path class="stitches" d="M209 134V424"/>
    for row in 0..4 {
      <g transform="translate(200 {156 + row * 56})">
        <path class="cord" d="M-20 0Q0-8 20 0Q0 8-20 0"/>
        <rect
          class="toggle"
          x="-3.5"
          y="-12"
          width="7"
          height="24"
          rx="3.5"
          transform="rotate(12)"
        />
      </g>
    }
    children()
  </svg>
}

view CoatHalf() {
  <path class="cloth" d="M120 92C98 100 88 122 80 148L26 326q26 16 56 14l46-140z"/>
  <path class="shade" d="M118 176L70 340h12l36-110z"/>
  <path class="stitches" d="M32 310q25 15 54 14"/>
  <path class="cloth" d="M200 126L150 82l-30 10c-8 34-2 70-2 104L98 426q50 14 102 12z"/>
  <path class="stitches" d="M101 414q48 13 99 11M119 146q36 4 60-10"/>
  <path class="cloth" d="M200 126c-22-14-38-32-38-56-12 2-20 10-22 20 8 22 32 36 60 36z"/>
  <path class="shade" d="M200 126c-22-14-38-32-38-56-12 2-20 10-22 20 8 22 32 36 60 36z"/>
  <path class="cloth" d="M118 292h58v52q0 12-12 12h-38q-12 0-12-12z"/>
  <path class="stitches" d="M119 304h56"/>
}
