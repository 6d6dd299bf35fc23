// The canvas, which is repainted whenever what it shows has changed.
import browser
import ./draw/arrow { Arrow }
import ./draw/camera { pixels_high }
import ./draw/picture { Layers, Picture, paint }
import ./game
import ./gesture { stretch_for }
import ./pointer
import ./words { pull_text }

const most_pixels_wide = 2100

var pixels_wide = 900
var layers: Layers? = none

// When a browser's graphics restart, it gives back each canvas that it lost, in any order, blank.
var times_wiped = 0

live arrow = pointer.grip.map(from => Arrow {
  from,
  to: from + stretch_for(game.aim),
  words: pull_text(game.aim),
})

live picture = Picture {
  level: game.level,
  scene: game.scene,
  pull: game.aim,
  snips: game.snips,
  hinted_snips: game.hinted_snips,
  is_cutting: game.is_cutting,
  phase: if game.is_rewound { :pulling } else { game.phase },
  arrow: @arrow,
  review: game.review,
}

fn follow_size(canvas: HTMLCanvasElement) {
  ResizeObserver(_ => {
    wanted = F64(canvas.client_width) * window.device_pixel_ratio
    @pixels_wide = wanted.to_int_clamped(300, most_pixels_wide)
  }).observe(canvas)
}

fn follow_wipes(canvas: HTMLCanvasElement) { canvas.on_contextrestored(_ => @times_wiped += 1) }

task prepare_layers {
  restart on @pixels_wide, game.level, @times_wiped

  fresh = Layers(game.level, @pixels_wide)
  follow_wipes(fresh.room)
  follow_wipes(fresh.cloth)
  @layers = fresh
}

task repaint {
  restart on @layers, @picture

  await next_draw()
  ready = @layers else return
  pen = document.element("canvas#stage").get_context("2d") else return
  paint(pen, ready, @picture)
}

pub view Stage() {
  <canvas
    id="stage"
    width={@pixels_wide}
    height={pixels_high(@pixels_wide)}
    role="img"
    aria-label="A table with {game.level.dishes.map(dish => "a {dish.kind.noun}").join(", ")}"
    class.cutting={game.is_cutting}
    class.held={pointer.is_holding}
    on.pointerdown={pointer.begin(event)}
    on.pointermove={pointer.move(event)}
    on.pointerup={pointer.release(event)}
    on.pointercancel={pointer.interrupt(event)}
    on.mount={
      follow_size(element)
      follow_wipes(element)
    }
  ></canvas>
}
