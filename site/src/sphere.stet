// One ball on the cradle, drawn round its center.
import ./ball { Ball, Material, max_weight }
import ./shapes { Flank, outline }

pub view Sphere(material: Material, radius: F64, left: Flank = Flank {}, right: Flank = Flank {}) {
  <g class="ball-of-{material.name}">
    <rect class="eyelet" x="-1.4" y={-radius - 2.5} width="2.8" height="4" rx="1"/>
    <path class="body" d={outline(radius, left, right)}/>
    <path class="texture" transform="scale({radius})" d={texture(material)}/>
    <Stress radius={radius} flank={left} sign={-1.0}/>
    <Stress radius={radius} flank={right} sign={1.0}/>
  </g>
}

// A small picture of a ball, for lists and headings. A heavier ball is larger.
pub view Bead(ball: Ball) {
  <svg class="bead" viewBox="-20 -20 40 40" aria-hidden="true">
    <Sphere
      material={ball.material}
      radius={17.0 * (F64(ball.weight) / F64(max_weight)).pow(0.25)}
    />
  </svg>
}

// Rings that spread from where the ball is pressed, as they do in glass under polarized light.
view Stress(radius: F64, flank: Flank, sign: F64) {
  if flank.strain < 0.05 { return }
  <g class="stress" opacity={min(flank.strain * 1.5, 1.0)}>
    for ring in 1..=4 {
      size = radius * flank.strain * F64(ring) * 0.19
      <ellipse cx={sign * (radius + flank.stretch - size)} rx={size} ry={size * 1.15}/>
    }
  </g>
}

// These are drawn on a ball whose radius is 1.
table texture(material: Material) -> Str {
  :steel  => "M -.62 -.42 A .75 .75 0 0 1 -.3 -.69"
  :wood   => "M -.75 -.6 Q 0 -.35 .7 -.66 M -.93 -.25 Q 0 .1 .92 -.3 M -.96 .1 Q -.1 .52 .97 .05 M -.84 .48 Q 0 .82 .86 .44"
  :rubber => "M -.6 -.76 Q -.05 0 -.6 .76 M .6 -.76 Q .05 0 .6 .76"
  :clay   => "M -.5 -.1 q .15 .2 .35 .08 M .2 -.55 q .22 .02 .3 .22 M .1 .5 q .25 .05 .4 -.18 M -.45 .5 h .01 M .6 .05 h .01"
}
