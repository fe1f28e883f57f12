// The row of tools above the map.
import icons { Icon }
import ../state/gestures { Tool }

pub view Toolbar() {
  <div class="toolbar">
    <div class="segmented" role="group" aria-label="Tool">
      for tool in Tool.all {
        <button
          class="small"
          aria-pressed={gestures.tool == tool}
          on.click={gestures.choose_tool(tool)}
        >
          <Icon name={if tool == :build { icons.hammer } else { icons.move }}/>
          {tool.label}
        </button>
      }
    </div>
    <p class="hint">{gestures.tool.hint}</p>
  </div>
}
