import icons { Icon }
import ../state/hand { Tool }
import ../state/studio

pub view Toolbar() {
  <div class="toolbar">
    <div class="tools" role="group" aria-label="Tools">
      for tool in Tool.all {
        <button
          class="ghost"
          aria-pressed={hand.tool == tool}
          data-tip={tool.label}
          data-tip-keys={tool.keys.upper_ascii()}
          on.click={hand.pick_up(tool)}
        >
          <ToolIcon tool={tool}/>
          {tool.label}
        </button>
      }
    </div>
    <div class="history">
      <button
        class="ghost icon"
        aria-label="Undo"
        data-tip="Undo"
        data-tip-keys="Ctrl+Z"
        disabled={not studio.can_undo}
        on.click={studio.step_back()}
      >
        <Icon name={icons.undo_2}/>
      </button>
      <button
        class="ghost icon"
        aria-label="Redo"
        data-tip="Redo"
        data-tip-keys="Ctrl+Shift+Z"
        disabled={not studio.can_redo}
        on.click={studio.step_forward()}
      >
        <Icon name={icons.redo_2}/>
      </button>
    </div>
  </div>
}

view ToolIcon(tool: Tool) {
  match tool {
    :coast => <Icon name={icons.lasso}/>
    :water => <Icon name={icons.waves}/>
    :ridge => <Icon name={icons.mountain}/>
    :valley => <Icon name={icons.shovel}/>
    :erase => <Icon name={icons.eraser}/>
    :name => <Icon name={icons.tag}/>
    :rain => <Icon name={icons.droplet}/>
  }
}
