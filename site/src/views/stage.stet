// The picture of the glacier.
import browser
import vectors { vec2 }
import ../game
import ../keeper
import ../paint/brush { scene_height, scene_width }
import ../picture
import ../rules/field { Point }

fn point_of(event: PointerEvent) -> Point {
  brush.point_under(vec2(event.x, event.y) * (scene_width / event.width))
}

pub view Stage() {
  <canvas
    id="glacier"
    width={scene_width}
    height={scene_height}
    role="img"
    aria-label="The glacier, with {game.glacier.herd.count_on_ice().with_noun("mouse", "mice")} on it"
    class.holds-tool={keeper.tool is not none}
    class.holds-water={keeper.tool == :water}
    on.click={keeper.click(point_of(event))}
    on.pointerdown={if event.button == 0 { keeper.press(point_of(event)) }}
    on.pointermove={keeper.point_at(point_of(event))}
    on.pointerup={keeper.let_go()}
    on.pointercancel={keeper.let_go()}
    on.pointerleave={keeper.point_away()}
    on.mount={await picture.show_glacier(element)}
  ></canvas>
}
