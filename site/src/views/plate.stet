// Prints a figure. Its size follows the font size round it, so neighbors are drawn to one scale.
import ../drawing/figure { Figure, Part }

const sixteenths_in_an_em = 5.0

pub view Plate(figure: Figure, label: Str) {
  frame = figure.frame

  <svg
    class="plate"
    role="img"
    aria-label={label}
    viewBox="{frame.left} {frame.top} {frame.width} {frame.height}"
    style.width="{frame.width / sixteenths_in_an_em}em"
  >
    for i, part in figure.parts key i { <Section part={part}/> }
    if figure.tube_break is some(slice) {
      <path class="break" d={slice.blank}/>
      <path class="break-edges" d={slice.edges}/>
    }
    <path class="center-line" d={figure.axis}/>
    for i, dimension in figure.dimensions key i {
      (at, turn) = (dimension.label_at, if dimension.is_upright { 90 } else { 0 })
      <path class="dimension" d={dimension.lines}/>
      <text class="measure" transform="translate({at.x} {at.y}) rotate({turn})">
        {dimension.label}
      </text>
    }
    for i, balloon in figure.balloons key i {
      <circle cx={balloon.x} cy={balloon.y} r="2.4"/>
      <text x={balloon.x} y={balloon.y + 1.1}>"{i + 1}"</text>
    }
  </svg>
}

view Section(part: Part) {
  <g data-material={part.material}>
    <path class="bore" d={part.cutaway.bore}/>
    <path class="skin" d={part.cutaway.skin}/>
    <path class="gleam" d={part.cutaway.gleam}/>
    <path class="shade" d={part.cutaway.shade}/>
    <path class="engraving" d={part.cutaway.engraving}/>
    <path class="edges" d={part.cutaway.edges}/>
    <path class="wall" d={part.cutaway.wall}/>
    <path class="hatch" d={part.cutaway.wall}/>
    <path class="seals" d={part.cutaway.seals}/>
  </g>
}

// Every plate shares these patterns, so the page draws them once.
pub view Hatching() {
  <svg class="hatching" aria-hidden="true">
    <defs>
      <pattern
        id="hatch-rising"
        width="0.9"
        height="0.9"
        patternUnits="userSpaceOnUse"
        patternTransform="rotate(45)"
      >
        <rect width="0.16" height="0.9"/>
      </pattern>
      <pattern
        id="hatch-falling"
        width="0.9"
        height="0.9"
        patternUnits="userSpaceOnUse"
        patternTransform="rotate(-45)"
      >
        <rect width="0.16" height="0.9"/>
      </pattern>
    </defs>
  </svg>
}
