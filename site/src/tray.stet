// The districts that can be moored, and the choice of door.
import browser
import icons { Icon }
import ./hand
import ./picture/buildings { draw_building }
import ./rules/district { Facing, Kind }
import ./session
import ./wording

pub view Portrait(kind: Kind) {
  <canvas
    class="portrait"
    width="160"
    height="144"
    aria-hidden="true"
    key={kind}
    on.mount={keep_painted(element, kind)}
  ></canvas>
}

// A reset of the browser's graphics wipes the canvas.
fn keep_painted(canvas: HTMLCanvasElement, kind: Kind) {
  paint_portrait(canvas, kind)
  canvas.on_contextrestored(_ => paint_portrait(canvas, kind))
}

fn paint_portrait(canvas: HTMLCanvasElement, kind: Kind) {
  pen = canvas.get_context("2d") else return
  pen.set_transform(2, 0, 0, 2, 80, 80)
  pen.line_join = :round
  draw_building(pen, kind, 0.5)
}

pub view Tray() {
  <div class="tray">
    <div class="kinds" role="group" aria-label="District to moor">
      for kind in Kind.all {
        <button
          class="plain"
          class.too-dear={session.game.coins < kind.cost}
          aria-label="{kind.label}, {kind.cost} coins"
          aria-pressed={hand.kind == kind}
          data-tip={wording.purpose(kind)}
          on.click={hand.choose(kind)}
        >
          <Portrait kind={kind}/>
          <span><strong>{kind.label}</strong><small>"{kind.cost} coins"</small></span>
        </button>
      }
    </div>
    <div class="doors" role="group" aria-label="Its door">
      for side in Facing.all {
        <button
          class="plain"
          aria-pressed={hand.kind == :dock or hand.facing == side}
          disabled={hand.kind == :dock}
          on.click={hand.face(side)}
        >
          <Icon
            name={if side == :north { icons.arrow_up_to_line } else { icons.arrow_down_to_line }}
          />
          "Door {side.name}"
        </button>
      }
    </div>
  </div>
}
