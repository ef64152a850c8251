// A map of the whole land, which shows the limbs that are waiting out of sight.
import ../rules/land
import ./game

const span = 2.0 * F64(land.edge)

pub view Overview() {
  var is_held = false

  fn travel(event: PointerEvent) {
    @is_held = true
    game.glide_to(F32((event.x / event.width - 0.5) * span / 100.0))
  }

  <div class="panel overview">
    <svg
      viewBox="{-land.edge} -620 {span} 760"
      role="img"
      aria-label="A map of the land"
      on.pointerdown={if event.button == 0 { travel(event) }}
      on.pointermove={if @is_held { travel(event) }}
      on.pointerup={@is_held = false}
      on.pointercancel={@is_held = false}
    >
      <rect
        class="window"
        x={game.window_span.0}
        width={game.window_span.1}
        y="-610"
        height="740"
        rx="80"
      />
      <rect class="ground-soil" x={-land.edge} width={span} y="0" height="80"/>
      for obstacle in land.obstacles key obstacle.west {
        rise = land.surface_height(obstacle.ground) / 2
        <rect
          class="ground-{obstacle.ground.name}"
          x={obstacle.west}
          width={obstacle.east - obstacle.west}
          y={-rise}
          height={rise + 80}
        />
      }
      <Miniature/>
    </svg>
  </div>
}

// Heights are squeezed to two fifths.
view Miniature() {
  for i, x in game.profile.trunks key i {
    <rect class="trunk" x={x - 14} width="28" y="-230" height="230"/>
  }
  for top in game.profile.treetops key top.x {
    <line
      class="canopy {top.foliage.name}"
      x1={top.x}
      x2={top.x}
      y1="-280"
      y2={min(90 - top.height * 2 / 5, -281)}
    />
  }
  for i, x in game.profile.waiting key i { <circle class="waiting" cx={x} cy="-260" r="75"/> }
}
