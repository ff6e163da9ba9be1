// The keeper's tools, and a line about the one that's in hand.
import icons { Icon }
import ../game
import ../keeper
import ../rules/ice { Tool, shade_count }
import ../words

pub view Toolbar() {
  <div class="toolbar">
    <div class="tools" role="group" aria-label="Tools">
      <ToolButton tool={:dust} label="Dust" icon={icons.grip} left={game.glacier.ice.pinches}/>
      <ToolButton
        tool={:shade}
        label="Shade"
        icon={icons.umbrella}
        left={shade_count - game.glacier.ice.shades.size}
      />
      <ToolButton tool={:water} label="Water" icon={icons.droplets}/>
      <ToolButton tool={none} label="Look" icon={icons.search}/>
    </div>
    <p class="muted">{words.tool_hint(keeper.tool)}</p>
  </div>
}

view ToolButton(tool: Tool?, label: Str, icon: icons.Drawing, left: Int? = none) {
  <button aria-pressed={keeper.tool == tool} on.click={keeper.pick_up(tool)}>
    <Icon name={icon}/>
    <span>{label}</span>
    if left is some(count) {
      " " <span class="left">"{count}" <span class="sr-only">" left"</span></span>
    }
  </button>
}
