import icons { Icon }
import ../state/sketching { Tool }

table icon_of(tool: Tool) -> icons.Drawing {
  :select       => icons.mouse_pointer_2
  :neighborhood => icons.house
  :shelter      => icons.shield_plus
  :road         => icons.route
  :bridge       => icons.fence
  :crossing     => icons.waves
}

pub view Toolbar() {
  <div class="tools" role="group" aria-label="Map tools">
    for tool in Tool.all {
      <button
        class="plain"
        aria-label="{tool.label} tool"
        aria-pressed={sketching.tool == tool}
        on.click={sketching.choose(tool)}
      >
        <Icon name={icon_of(tool)}/>
        {tool.label}
      </button>
    }
  </div>
}
