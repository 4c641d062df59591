// A wheel and tire in one of the car's arches, drawn to scale over the original wheel.
import ./cars { Car, Position }
import ./figures
import ./geometry { Assembly, Axle, inch, mm }
import ./limits { Limits }
import ./outline { Outline, outline_of, to_mm }

pub view CrossSection(car: Car, position: Position, assembly: Assembly, limits: Limits) {
  axle = car.axle(position)
  room = assembly.room_at(axle)
  (shape, original) = (outline_of(assembly), outline_of(car.original))
  (fender, strut, arch) = (F64(axle.to_fender), F64(-axle.to_strut), F64(-axle.to_arch))
  level = -shape.widest_radius()
  projection = figures.projection(room.projection)
  to_strut = figures.clearance(room.inner_clearance)
  to_arch = figures.clearance(room.arch_clearance)

  // Every drawing of one car has the same frame, so that they can be compared by eye.
  size = F64(max(car.front.to_arch, car.rear.to_arch) + 72)

  <svg
    class="section"
    viewBox="{size * -0.67} {22.0 - size} {size * 1.18} {size}"
    preserveAspectRatio="xMaxYMid"
    font-size={size / 21.0}
    role="img"
    aria-label="{position.label} axle: {projection}, {to_strut} to the strut, {to_arch} to the arch"
  >
    <Chassis car={car} axle={axle}/>
    <g class="original under"><Metal shape={original}/><path d={original.tire()}/></g>
    <g class="fitted">
      <path class="tire" d="{shape.tire()} {shape.tire(inset: 8.0)}"/>
      <path class="grooves" d={shape.grooves()}/>
      <Metal shape={shape}/>
    </g>
    <path class="original over" d={original.tire()}/>
    if room.projection > 0 {
      <rect
        class="overhang"
        x={fender}
        y={-shape.tire_radius}
        width={to_mm(room.projection)}
        height={shape.tire_radius}
      />
    }
    <line class="plumb" x1={fender} y1={arch} x2={fender} y2="22"/>

    <g class="gap to-fender" class.fails={room.projection > limits.max_projection * mm}>
      <line x1={shape.outer_edge()} y1={level} x2={fender} y2={level}/>
      <Note x={max(fender, shape.outer_edge()) + 8.0} y={level} words={projection}/>
    </g>
    <g class="gap to-strut" class.fails={room.inner_clearance < limits.min_inner_clearance * mm}>
      <line x1={shape.inner_edge()} y1={level} x2={strut} y2={level}/>
      <Note class="on-screen" x={strut - 44.0} y={level} words={to_strut}/>
      <text class="on-paper" x={strut - 44.0} y={level} dy="0.35em">{to_strut}</text>
    </g>
    <g class="gap to-arch" class.fails={room.arch_clearance < limits.min_arch_clearance * mm}>
      <line x1={shape.middle} y1={-shape.tire_radius} x2={shape.middle} y2={arch}/>
      <text x={shape.middle} y={arch - 12.0} text-anchor="middle">{to_arch}</text>
    </g>
    <text class="caption" x={size * 0.48} y={22.0 - size * 0.93} text-anchor="end">
      {position.label}
    </text>
  </svg>
}

view Metal(shape: Outline) {
  <path class="spoke" d={shape.spoke()}/>
  <path class="rim" d={shape.rim()}/>
}

// The margins are narrow, so the last word gets a line of its own.
view Note(x: F64, y: F64, words: Str, ...text) {
  (first, last) = words.cut_last(' ')

  <text x={x} y={y} ...>
    {first}
    if last is some(word) { " " <tspan x={x} dy="1.1em">{word}</tspan> }
  </text>
}

// The body and the strut are where the car's figures put them. The hub and the brake are a sketch.
view Chassis(car: Car, axle: Axle) {
  (strut, arch) = (-axle.to_strut, axle.to_arch)
  disc = car.smallest_rim * inch / 2 / mm - 62

  <g class="chassis">
    <path d="M {strut - 34},-70 L {strut - 6},-96 L -44,-36 V 22 H -90 V -12 Z"/>
    <rect x={strut - 23} y={-arch} width="10" height="140"/>
    <rect class="strut" x={strut - 36} y={120 - arch} width="36" height={arch - 185} rx="4"/>
    for turn in 0..5 {
      <line
        class="coil"
        x1={strut - 33}
        y1={turn * 22 + 20 - arch}
        x2={strut - 3}
        y2={turn * 22 + 10 - arch}
      />
    }
    <rect x="-44" y={-disc} width="20" height={disc + 30} rx="2"/>
    <rect x="-56" y={-disc - 14} width="44" height="44" rx="8"/>
    <path d="M -24,-70 H 0 V -30 H 14 V 30 H -24 Z"/>
    <path class="body" d={outline.body(axle)}/>
    <line class="axis" x1="-400" y1="0" x2="400" y2="0"/>
  </g>
}
