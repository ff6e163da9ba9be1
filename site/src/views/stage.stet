// The picture of the glacier.
import browser
import ../game
import ../paint/brush { scene_height, scene_width }
import ../picture

pub view Stage() {
  <canvas
    id="glacier"
    width={scene_width}
    height={scene_height}
    role="img"
    aria-label="The glacier, with {game.glacier.herd.count_on_ice().with_noun("mouse", "mice")} on it"
    on.mount={await picture.show_glacier(element)}
  ></canvas>
}
