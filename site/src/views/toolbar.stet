// The row of tools above the map.
import icons { Icon }
import ../state/gestures { Tool }
import ../state/safekeeping
import ../state/workshop
import ./icon_button { IconButton }

pub view Toolbar() {
  <div class="toolbar">
    <div class="segmented" role="group" aria-label="Tool">
      for tool in Tool.all {
        <button
          class="small"
          aria-pressed={gestures.tool == tool}
          on.click={gestures.choose_tool(tool)}
        >
          <Icon name={if tool == :build { icons.hammer } else { icons.move }}/>
          {tool.label}
        </button>
      }
    </div>
    <p class="hint">{gestures.tool.hint}</p>
    <IconButton label="Add an island" on.click={workshop.raise_island_anywhere()}>
      <Icon name={icons.plus}/>
    </IconButton>
    <IconButton
      label="Undo"
      disabled={not safekeeping.can_undo}
      on.click={safekeeping.undo_change()}
    >
      <Icon name={icons.undo_2}/>
    </IconButton>
    <IconButton
      label="Redo"
      disabled={not safekeeping.can_redo}
      on.click={safekeeping.redo_change()}
    >
      <Icon name={icons.redo_2}/>
    </IconButton>
  </div>
}
