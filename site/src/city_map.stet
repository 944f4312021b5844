// The map, on which the blended plan's routes are solid and the ones that it passes over are
// dotted.
import extra/zoomable { Zoomable }
import ./drawing { Drawing, Sketch }
import ./geometry { Grid, height, width }
import ./labels { labels_for }
import ./session
import ./words

pub view CityMap() {
  live drawing = Drawing.of(session.study, session.accepted)

  // Pins shrink with the blocks, but not so far that they can't be made out.
  live scale = (@drawing.grid.block / 36.0).clamp(0.6, 1.2)

  <figure class="map dark">
    <div class="frame">
      <Zoomable label="Map" fills={true}>
        <svg
          viewBox="0 0 {width} {height}"
          role="img"
          aria-label="Both plans’ routes through the city"
        >
          <Streets grid={@drawing.grid}/>
          <g class="everything" class.dimmed={session.selected is not none}>
            <g class="unchanged"><Sketched sketch={@drawing.unchanged} scale={@scale}/></g>
            for chain in session.study.chains() {
              if session.selected != chain {
                <Chain chain={chain} sketch={@drawing.chains[chain]} scale={@scale}/>
              }
            }
          </g>
          // The selected chain comes last, so that nothing is drawn over it.
          if session.selected is some(chain) {
            <Chain key={chain} chain={chain} sketch={@drawing.chains[chain]} scale={@scale}/>
          }
        </svg>
      </Zoomable>
    </div>
    <Legend/>
  </figure>
}

// The blocks go on past the picture's edges, to fill a frame of any shape.
view Streets(grid: Grid) {
  street = grid.block * 0.2

  <pattern
    id="blocks"
    patternUnits="userSpaceOnUse"
    x={grid.origin.x}
    y={grid.origin.y}
    width={grid.block}
    height={grid.block}
  >
    <rect
      class="block"
      x={street / 2.0}
      y={street / 2.0}
      width={grid.block - street}
      height={grid.block - street}
      rx={street / 2.0}
    />
  </pattern>
  <rect
    x={-width}
    y={-height}
    width={3.0 * width}
    height={3.0 * height}
    fill="url(#blocks)"
    id="streets"
    on.click={session.select(none)}
  />
}

view Chain(chain: Size, sketch: Sketch, scale: F64) {
  is_selected = session.selected == chain

  <g
    class="chain"
    id="chain-{chain}"
    class.accepted={session.accepted.has(chain)}
    class.selected={is_selected}
    on.click={session.select(chain)}
  >
    <path class="halo" d={sketch.routes.map(route => route.path()).join(" ")}/>
    <Sketched sketch={sketch} scale={scale}/>
    if is_selected {
      for at, label in labels_for(sketch.pins, scale) key at {
        <text class="name" x={label.at.x} y={label.at.y + 5.0}>{label.text}</text>
      }
    } else {
      <Badge chain={chain} sketch={sketch}/>
    }
  </g>
}

view Sketched(sketch: Sketch, scale: F64) {
  for at, route in sketch.routes key at {
    <path class="route {route.side.name}" class.driven={route.is_driven} d={route.path()}/>
  }
  for at, pin in sketch.pins key at {
    <g class="pin {pin.status.name}" transform="translate({pin.at.x} {pin.at.y}) scale({scale})">
      <title>{pin.name}</title>
      if pin.is_rider() { <Person/> } else { <Car/> }
    </g>
  }
}

view Badge(chain: Size, sketch: Sketch) {
  rider = sketch.pins.first_where(pin => pin.is_rider()) else return

  <g class="tag" transform="translate({rider.at.x - 21.0} {rider.at.y - 21.0})">
    <rect x="-12" y="-11" width="24" height="22" rx="6"/>
    <text y="5">{words.letter(chain)}</text>
  </g>
}

view Person() {
  <circle class="body" r="10"/>
  <path class="detail" d="M0 -6.4a2.9 2.9 0 1 0 .01 0zM-5.2 5.6a5.2 4.9 0 0 1 10.4 0z"/>
}

view Car() {
  <path
    class="body"
    d="M-11 6v-5q0-2.5 3-3l2.5-4.5q.7-1 2-1h7q1.3 0 2 1l2.5 4.5q3 .5 3 3v5h-2.5a2.6 2.6 0 0 1-5.2 0h-6.6a2.6 2.6 0 0 1-5.2 0z"
  />
  <path class="detail" d="M-5.4 -2l1.7-3.4h7.4l1.7 3.4z"/>
}

view Legend() {
  <figcaption>
    <span><svg viewBox="-13 -13 26 26"><g class="pin busy"><Car/></g></svg>"Car"</span>
    <span><svg viewBox="-13 -13 26 26"><g class="pin served"><Person/></g></svg>"Rider"</span>
    <span><svg viewBox="-13 -13 26 26"><g class="pin unserved"><Person/></g></svg>"No car"</span>
    <span><svg viewBox="-13 -13 26 26"><g class="pin stranded"><Person/></g></svg>"Stranded"</span>
    <span><i class="old_plan"></i>"Old plan"</span>
    <span><i class="new_plan"></i>"New plan"</span>
    <span><i class="both"></i>"Both"</span>
    <span><i class="dotted"></i>"Not in your blend"</span>
  </figcaption>
}
