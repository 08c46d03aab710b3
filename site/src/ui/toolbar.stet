// The buttons along the bottom of the chart.
import icons { Icon }
import ./hand { Tool }
import ./session

pub view Toolbar() {
  <div class="tools">
    if not session.has_drawn {
      <p class="hint">"Drag over a herd to paint a slow zone, and watch the ships answer."</p>
    }
    <Buttons/>
  </div>
}

view Buttons() {
  // With a fortnight chosen, Erase and Clear take only its zones.
  only = session.period.fortnight().map(fortnight => "the zones of {fortnight.label()}")

  <div class="toolbar" role="toolbar" aria-label="Tools">
    for tool in Tool.all {
      <button
        class="ghost tool-{tool.name}"
        aria-pressed={hand.tool == tool}
        aria-label={tool.label}
        data-tip={
          if tool is :eraser and only is some(zones) { "Rub out {zones}" } else { tool.tip }
        }
        on.click={hand.pick_up(tool)}
      >
        match tool {
          :look => <Icon name={icons.hand}/>
          :slow | :gentle => <Icon name={icons.paintbrush}/>
          :lane => <Icon name={icons.route}/>
          :eraser => <Icon name={icons.eraser}/>
        }
        <span>{tool.label}</span>
      </button>
    }
    <hr/>
    <button
      class="ghost icon"
      aria-label="Undo"
      data-tip="Undo"
      disabled={not session.can_undo}
      on.click={session.undo_last()}
    >
      <Icon name={icons.undo_2}/>
    </button>
    <button
      class="ghost icon"
      aria-label="Clear"
      data-tip="Clear {only else "all that you've drawn"}"
      on.click={session.clear()}
    >
      <Icon name={icons.trash_2}/>
    </button>
  </div>
}
