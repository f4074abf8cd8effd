// The buttons along the bottom of the window.
import icons { Icon }
import ./controls { Pace }

pub view Toolbar() {
  <div class="toolbar panel">
    <div class="segmented" role="group" aria-label="Pace">
      for pace in Pace.all {
        <button
          class="icon"
          aria-label={pace.label}
          aria-pressed={controls.pace == pace}
          on.click={controls.set_pace(pace)}
        >
          <Icon
            name={match pace {
              :paused => icons.pause
              :walking => icons.play
              :hurried => icons.fast_forward
            }}
          />
        </button>
      }
    </div>
  </div>
}
