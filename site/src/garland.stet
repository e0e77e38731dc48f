// The garland, where the player picks an ornament, and where the finished ones hang open.
import browser
import widgets/tabs
import ./game
import ./navigation
import ./ornament_picture { MiniatureScene, picture_height, picture_width }
import ./ornaments { Ornament }
import ./painter { painter }
import ./saves
import ./stack { Stack }

pub view Garland() {
  <tabs.Tabs
    id="garland"
    class="garland"
    aria-label="Ornaments"
    items={Ornament.all}
    selected={game.ornament}
    on.select={navigation.choose(value)}
  >
    view label(ornament) {
      hung = saves.shelf.hung(ornament)
      <Picture ornament={ornament} hung={hung}/>
      <span>
        {ornament.title}
        if hung is not none { <span class="sr-only">", finished"</span> }
      </span>
    }
  </tabs.Tabs>
}

view Picture(ornament: Ornament, hung: Stack?) {
  live picture = painter(MiniatureScene { ornament, glue: hung }, MiniatureScene.draw)

  <canvas
    class.unfinished={hung is none}
    style.aspect-ratio="{picture_width} / {picture_height}"
    on.mount={@picture.attach(element)}
  ></canvas>
}
