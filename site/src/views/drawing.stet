// The house from the front, with a bay for each room. What isn't built yet is a dashed outline.
import ../scene { Bay }

const bay_width = 92
const hut_width = 76
const margin = 50
const least_width = 640
const ground = 206

pub view Drawing(bays: List<Bay>, is_raining: Bool) {
  indoors = bays.filter(bay => not bay.is_outside)
  huts = bays.filter(bay => bay.is_outside)
  used = indoors.size * bay_width + huts.size * hut_width
  width = max(least_width, used + 2 * margin)
  left = (width - used) / 2
  description = bays.map(bay => "{bay.room.name}: {bay.status()}").join(". ")

  <svg
    class="drawing"
    class.raining={is_raining}
    viewBox="0 0 {width} 256"
    role="img"
    aria-label={description}
  >
    <Landscape width={width} is_raining={is_raining}/>
    for i, bay in indoors if not bay.built.has(:roof) key bay.room.id {
      <g transform="translate({left + i * bay_width} {ground})">
        <Outline is_first={i == 0} is_last={i == indoors.size - 1}/>
      </g>
    }
    for i, bay in indoors key bay.room.id {
      <g
        transform="translate({left + i * bay_width} {ground})"
        class="bay"
        class.lived-in={bay.is_lived_in}
      >
        <Walls bay={bay} has_door={i == min(1, indoors.size - 1)}/>
        <Caption bay={bay} middle={bay_width / 2}/>
      </g>
    }
    // The roofs come last, since their eaves overhang the next bay.
    for i, bay in indoors if bay.built.has(:roof) key bay.room.id {
      <g transform="translate({left + i * bay_width} {ground})">
        <Roof
          bay={bay}
          joins_left={has_roof(indoors, i - 1)}
          joins_right={has_roof(indoors, i + 1)}
        />
      </g>
    }
    for i, bay in huts key bay.room.id {
      <g
        transform="translate({left + indoors.size * bay_width + i * hut_width} {ground})"
        class="bay"
      >
        <Hut is_built={bay.is_ready}/>
        <Caption bay={bay} middle={48}/>
      </g>
    }
    if is_raining { <Rain width={width}/> }
  </svg>
}

fn has_roof(bays: [Bay], index: Int) -> Bool {
  bays.get(index) is some(bay) and bay.built.has(:roof)
}

view Landscape(width: Int, is_raining: Bool) {
  <rect class="sky" width={width} height="256"/>
  if not is_raining { <circle class="sun" cx={width - 70} cy="42" r="20"/> }
  <g transform="scale({F64(width) / F64(least_width)} 1)">
    <path class="mountain" d="M300 170 420 62l12 8 14-20 16 22 10-4 138 102z"/>
    <path class="hills" d="M0 140q90-34 200-4t240 0 200-6v80H0z"/>
  </g>
  <g class="acacia" transform="translate(34 {ground})">
    <path class="trunk" d="M0 0q3-70-2-100l-16-40M-1-92l22-50M-2-100l4-46"/>
    <path class="crown" d="M-52-136q10-16 30-16 14-14 38-8 30-2 44 20-50 10-112 4z"/>
  </g>
  <rect class="soil" y={ground} width={width} height="50"/>
  <rect class="grass" y={ground - 2} width={width} height="5"/>
}

// A roof is hipped at an end where it doesn't join the next one.
fn roof_shape(joins_left: Bool, joins_right: Bool) -> Text {
  (eave_left, ridge_left) = if joins_left { (0, 0) } else { (-10, 34) }
  (eave_right, ridge_right) = if joins_right { (93, 93) } else { (102, 58) }
  "M{eave_left} -84 {ridge_left} -128H{ridge_right}L{eave_right} -84z"
}

view Outline(is_first: Bool, is_last: Bool) {
  <path class="outline" d="M0 0V-84H92V0"/>
  <path class="outline" d={roof_shape(not is_first, not is_last)}/>
}

view Walls(bay: Bay, has_door: Bool) {
  if bay.built.has(:walls) {
    <g class="rises">
      <rect
        class="wall"
        class.plastered={bay.built.has(:plaster)}
        class.painted={bay.built.has(:paint)}
        y="-86"
        width="92.5"
        height="78"
      />
      if not bay.built.has(:plaster) { <Courses/> }
      if has_door {
        <rect
          class="gap"
          class.door={bay.built.has(:openings)}
          x="10"
          y="-68"
          width="27"
          height="60"
        />
      }
      <g transform="translate({if has_door { 48 } else { 29 }} -68)">
        <rect class="gap" class.glass={bay.built.has(:openings)} width="34" height="32"/>
        if bay.built.has(:openings) { <path class="bars" d="M0 0h34v32H0zM17 0v32M0 11h34"/> }
      </g>
    </g>
  }
  if bay.built.has(:foundation) { <rect class="slab rises" y="-9" width="92.5" height="10"/> }
}

// The joints of bare stonework.
view Courses() {
  for row in 0..7 {
    top = -86 + row * 11
    <path class="joints" d="M0 {top}h92M{11 + row % 2 * 12} {top}v11m23 0v-11m23 0v11m23 0v-11"/>
  }
}

view Roof(bay: Bay, joins_left: Bool, joins_right: Bool) {
  <g class="drops">
    <path class="roof" d={roof_shape(joins_left, joins_right)}/>
    for x in 3..bay_width by 8 {
      // A rib of the iron sheets stops where it meets a hip.
      height =
        min(44, min(if joins_left { 44 } else { x + 10 }, if joins_right { 44 } else { 102 - x }))
      <path class="rib" d="M{x} -84v-{height}"/>
    }
    if bay.room.has_kitchen and bay.is_lived_in {
      <rect class="flue" x="43" y="-140" width="6" height="22"/>
      <path class="smoke" d="M46-145q-7-8 1-14t4-16"/>
    }
  </g>
}

view Hut(is_built: Bool) {
  if is_built {
    <g class="rises">
      <path class="hut" d="M30 0v-58l36 6V0z"/>
      <rect class="door" x="39" y="-44" width="18" height="44"/>
      <path class="roof" d="M25-63l46 8v5l-46-8z"/>
    </g>
  } else {
    <path class="outline" d="M30 0v-58l36 6V0"/>
  }
}

view Caption(bay: Bay, middle: Int) {
  name = bay.room.name

  <text class="room-name" x={middle} y="23">
    if name.char_count() > 15 { "{name.first_bytes(14)}…" } else { {name} }
  </text>
  <text class="room-status" x={middle} y="38">{bay.status()}</text>
}

view Rain(width: Int) {
  <g class="rain">
    for x in 0..width + 40 by 19 {
      <path d="M{x} {-(x * 7 % 40)}l-30 {ground + x * 7 % 40}"/>
    }
  </g>
}
