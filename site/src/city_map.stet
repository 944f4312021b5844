// The map, on which the blended plan's routes are solid and the ones that it passes over are
// dotted.
import extra/zoomable { Zoomable }
import ./board { Card, between }
import ./drawing { Sketch }
import ./effect { Effect }
import ./geometry { Grid, height, width }
import ./labels { labels_for }
import ./picture
import ./selection
import ./shown
import ./words

pub view CityMap() {
  <figure class="map dark" id="map" class.untangled={picture.is_untangled}>
    <div class="frame">
      <Zoomable key={shown.source} label="Map" fills={true}><Picture/></Zoomable>
    </div>
    <div class="segmented modes" role="group" aria-label="Picture">
      <button
        class="small"
        aria-pressed={not picture.is_untangled}
        on.click={picture.show_untangled(false)}
      >
        "In the city"
      </button>
      <button
        class="small"
        aria-pressed={picture.is_untangled}
        on.click={picture.show_untangled(true)}
      >
        "Untangled"
      </button>
    </div>
    <Legend/>
  </figure>
}

view Picture() {
  <svg viewBox="0 0 {width} {height}" role="img" aria-label="Both plans’ routes, chain by chain">
    <g opacity={1.0 - picture.share}><Streets grid={picture.tangled.grid}/></g>
    <g class.dimmed={selection.selected is not none and not picture.is_untangled}>
      if picture.share < 1.0 {
        <g class="unchanged">
          <g opacity={1.0 - picture.share}>
            <Sketched sketch={picture.tangled.unchanged} scale={picture.city_scale}/>
          </g>
        </g>
      }
      for chain in shown.study.chains() {
        if selection.selected != chain { <Chain chain={chain}/> }
      }
    </g>
    // The selected chain comes last, so that nothing is drawn over it.
    if selection.selected is some(chain) { <Chain key={chain} chain={chain}/> }
  </svg>
}

// The blocks go on past the picture's edges, to fill a frame of any shape.
view Streets(grid: Grid) {
  street = grid.block * 0.2

  <pattern
    id="blocks"
    patternUnits="userSpaceOnUse"
    x={grid.origin.x}
    y={grid.origin.y}
    width={grid.block}
    height={grid.block}
  >
    <rect
      class="block"
      x={street / 2.0}
      y={street / 2.0}
      width={grid.block - street}
      height={grid.block - street}
      rx={street / 2.0}
    />
  </pattern>
  <rect
    x={-width}
    y={-height}
    width={3.0 * width}
    height={3.0 * height}
    fill="url(#blocks)"
    id="streets"
    role="presentation"
    on.click={selection.select(none)}
  />
}

// A click is a shortcut. The table has the button that selects a chain from the keyboard.
view Chain(chain: Size) {
  card = picture.straight.cards[chain]
  sketch = between(picture.tangled.chains[chain], card.sketch, picture.share)
  is_selected = selection.selected == chain

  <g
    class="chain"
    role="presentation"
    id="chain-{chain}"
    class.accepted={shown.accepted.has(chain)}
    class.selected={is_selected}
    on.click={selection.select(chain)}
  >
    if picture.share == 0.0 {
      <path class="halo" d={sketch.routes.map(route => route.path()).join(" ")}/>
    } else {
      <Backing chain={chain} card={card}/>
    }
    <Sketched sketch={sketch} scale={picture.scale}/>
    if is_selected and picture.share == 0.0 {
      <Names sketch={sketch}/>
    } else {
      <Tag chain={chain} card={card}/>
    }
  </g>
}

// A chain's card, with its verdict and its names, which appears as the chain arrives.
view Backing(chain: Size, card: Card) {
  verdict = Effect.of(shown.study, chain).verdict()
  size = picture.straight.scale

  <g class="backing" opacity={max(4.0 * picture.share - 3.0, 0.0)} font-size={13.0 * size}>
    <rect
      x={card.corner.x}
      y={card.corner.y}
      width={card.width}
      height={card.height}
      rx={10.0 * size}
    />
    <text
      class="title verdict-{verdict.name}"
      x={card.corner.x + 42.0 * size}
      y={card.corner.y + 25.0 * size}
    >
      {verdict.label}
    </text>
    for at, pin in card.sketch.pins key at {
      name = words.shortened(pin.name)

      // A longer name is squeezed, so that it doesn't run into the next.
      <text
        class="caption"
        textLength={if name.char_count() > 11 { some(78.0 * size) } else { none }}
        lengthAdjust="spacingAndGlyphs"
        x={pin.at.x}
        y={pin.at.y + size * if pin.is_rider() { 26.0 } else { -14.0 }}
      >
        {name}
      </text>
    }
  </g>
}

view Names(sketch: Sketch) {
  for at, label in labels_for(sketch.pins, picture.scale) key at {
    <text
      class="name"
      x={label.at.x}
      y={label.at.y + 5.0}
      textLength={label.fitted_width}
      lengthAdjust="spacingAndGlyphs"
    >
      {label.text}
    </text>
  }
}

// A chain's letter is beside its first rider in the city, and in the corner of its card.
view Tag(chain: Size, card: Card) {
  rider = picture.tangled.chains[chain].pins.first_where(pin => pin.is_rider()) else return
  at = rider.at.moved(-21.0 * picture.city_scale, -21.0 * picture.city_scale).toward(
    card.corner.moved(22.0 * picture.straight.scale, 20.0 * picture.straight.scale),
    picture.share,
  )

  <g class="tag" transform="translate({at.x} {at.y}) scale({picture.scale})">
    <rect x="-12" y="-11" width="24" height="22" rx="6"/>
    <text y="5">{words.letter(chain)}</text>
  </g>
}

view Sketched(sketch: Sketch, scale: F64) {
  for at, route in sketch.routes key at {
    <path class="route {route.side.name}" class.driven={route.is_driven} d={route.path()}/>
  }
  for at, pin in sketch.pins key at {
    <g class="pin {pin.status.name}" transform="translate({pin.at.x} {pin.at.y}) scale({scale})">
      <title>{pin.name}</title>
      if pin.is_rider() { <Person/> } else { <Car/> }
    </g>
  }
}

view Person() {
  <circle class="body" r="10"/>
  <path class="detail" d="M0 -6.4a2.9 2.9 0 1 0 .01 0zM-5.2 5.6a5.2 4.9 0 0 1 10.4 0z"/>
}

view Car() {
  <path
    class="body"
    d="M-11 6v-5q0-2.5 3-3l2.5-4.5q.7-1 2-1h7q1.3 0 2 1l2.5 4.5q3 .5 3 3v5h-2.5a2.6 2.6 0 0 1-5.2 0h-6.6a2.6 2.6 0 0 1-5.2 0z"
  />
  <path class="detail" d="M-5.4 -2l1.7-3.4h7.4l1.7 3.4z"/>
}

view Legend() {
  <figcaption>
    <span><svg viewBox="-13 -13 26 26"><g class="pin busy"><Car/></g></svg>"Car"</span>
    <span><svg viewBox="-13 -13 26 26"><g class="pin served"><Person/></g></svg>"Rider"</span>
    <span><svg viewBox="-13 -13 26 26"><g class="pin unserved"><Person/></g></svg>"No car"</span>
    <span><svg viewBox="-13 -13 26 26"><g class="pin stranded"><Person/></g></svg>"Stranded"</span>
    <span><i class="old_plan"></i>"Old plan"</span>
    <span><i class="new_plan"></i>"New plan"</span>
    <span><i class="both"></i>"Both"</span>
    <span><i class="dotted"></i>"Not in your blend"</span>
  </figcaption>
}
