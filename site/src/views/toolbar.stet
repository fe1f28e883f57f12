// The row of tools above the map.
import icons { Icon }
import ../state/gestures { Tool }
import ../state/workshop
import ./icon_button { IconButton }

pub view Toolbar() {
  <div class="toolbar">
    <div class="segmented" role="group" aria-label="Tool">
      for tool in Tool.all {
        <button
          class="small"
          aria-pressed={gestures.tool == tool}
          on.click={gestures.choose_tool(tool)}
        >
          <Icon name={if tool == :build { icons.hammer } else { icons.move }}/>
          {tool.label}
        </button>
      }
    </div>
    <p class="hint">{gestures.tool.hint}</p>
    <IconButton label="Add an island" on.click={workshop.raise_island_anywhere()}>
      <Icon name={icons.plus}/>
    </IconButton>
    <IconButton label="Undo" disabled={not workshop.can_undo} on.click={workshop.undo_change()}>
      <Icon name={icons.undo_2}/>
    </IconButton>
    <IconButton label="Redo" disabled={not workshop.can_redo} on.click={workshop.redo_change()}>
      <Icon name={icons.redo_2}/>
    </IconButton>
  </div>
}
