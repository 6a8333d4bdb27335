// The gradients that the cradle is painted with. The style sheets refer to them by their ids.
pub view Paints() {
  <defs>
    <radialGradient id="steel" cx="0.38" cy="0.22" r="0.85">
      <stop offset="0" stop-color="#ffffff"/>
      <stop offset="0.22" stop-color="#cfd8e3"/>
      <stop offset="0.55" stop-color="#6c7a8c"/>
      <stop offset="0.72" stop-color="#2b3441"/>
      <stop offset="1" stop-color="#a9b4c2"/>
    </radialGradient>
    <Matte id="wood" light="#ecc58c" middle="#bf8849" dark="#5e3a19"/>
    <Matte id="rubber" light="#6fd0a4" middle="#26896a" dark="#0d3a30"/>
    <Matte id="clay" light="#d98a6e" middle="#b25c43" dark="#5c281d"/>
    <linearGradient id="walnut" x2="0" y2="1">
      <stop offset="0" stop-color="#6b4630"/>
      <stop offset="0.15" stop-color="#422a1d"/>
      <stop offset="1" stop-color="#24160f"/>
    </linearGradient>
  </defs>
}

view Matte(id: Literal, light: Literal, middle: Literal, dark: Literal) {
  <radialGradient id={id} cx="0.38" cy="0.28" r="0.8">
    <stop offset="0" stop-color={light}/>
    <stop offset="0.5" stop-color={middle}/>
    <stop offset="1" stop-color={dark}/>
  </radialGradient>
}
