// The buttons along the bottom of the window.
import icons { Icon }
import ./controls { Pace }
import ./help
import ./rewind
import ./tools { Tool }
import ./viewpoint

pub view Toolbar() {
  <div class="dock">
    <viewpoint.Readouts>
      if controls.shows_bridges { <BridgeKey/> }
      <p class="hint panel">{viewpoint.caption else controls.tool.hint}</p>
    </viewpoint.Readouts>
    <div class="toolbar panel">
      <div class="segmented" role="group" aria-label="Tool">
        for tool in Tool.all { <ToolButton tool={tool}/> }
      </div>
      <button
        class="ghost"
        aria-label="Hidden bridges"
        aria-pressed={controls.shows_bridges}
        on.click={controls.toggle_bridges()}
      >
        <Icon name={icons.scan_eye}/>
        <span class="wide-only">"Hidden bridges"</span>
      </button>
      <div class="segmented" role="group" aria-label="Pace">
        for pace in Pace.all { <PaceButton pace={pace}/> }
      </div>
      <button
        class="icon ghost"
        aria-label="Logbook"
        data-tip="Logbook"
        data-tip-keys="O"
        aria-pressed={rewind.is_open}
        on.click={rewind.toggle()}
      >
        <Icon name={icons.notebook_text}/>
      </button>
      <button class="icon ghost" aria-label="Help" data-tip="Help" on.click={help.open()}>
        <Icon name={icons.circle_question_mark}/>
      </button>
    </div>
  </div>
}

view BridgeKey() {
  <p class="hint panel key">
    "Only you can see these: "
    <b class="strong">"strong"</b>" "<b class="worn">"worn"</b>" "<b class="weak">"too weak"</b>
  </p>
}

view ToolButton(tool: Tool) {
  icon = match tool {
    :look => icons.hand
    :warm => icons.sun
    :snow => icons.cloud_snow
    :ladder => icons.waves_ladder
  }

  <button
    aria-label={tool.label}
    aria-pressed={controls.tool == tool}
    on.click={controls.set_tool(tool)}
  >
    <Icon name={icon}/>
    <span class="wide-only">{tool.label}</span>
  </button>
}

view PaceButton(pace: Pace) {
  icon = match pace {
    :paused => icons.pause
    :playing => icons.play
    :fast => icons.fast_forward
  }

  <button
    class="icon"
    aria-label={pace.label}
    data-tip={pace.label}
    aria-pressed={controls.pace == pace}
    on.click={controls.set_pace(pace)}
  >
    <Icon name={icon}/>
  </button>
}
