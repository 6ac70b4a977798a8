// The whole log, beside the diagram as it stood after any entry.
import icons { Icon }
import ../rules/cable { Cable }
import ../rules/history
import ./diagram { Diagram }
import ./log_table { LogTable }
import ./name_correction { NameCorrection }

const pace = 450ms

pub view Replay(id: Text, it: Cable) {
  // While this is none, the diagram keeps up with the latest entry.
  var chosen: Int? = none
  live shown = (@chosen else it.entries.size).clamp(0, it.entries.size)
  live lines = history.lines(it)

  action play() {
    restart if running

    start = if @shown == it.entries.size { 0 } else { @shown }
    for count in start..it.entries.size {
      @chosen = count
      await sleep(pace)
    }

    @chosen = none
  }

  fn show(count: Int) {
    play.stop()
    @chosen = count
  }

  <div class="replay">
    <div class="player">
      <div class="controls">
        <button
          disabled={it.entries.is_empty()}
          on.click={if play.running { play.stop() } else { play() }}
        >
          if play.running {
            <Icon name={icons.pause}/>"Pause"
          } else {
            <Icon name={icons.play}/>"Replay"
          }
        </button>
        <input
          type="range"
          aria-label="Entry"
          min="0"
          max={it.entries.size}
          value={@shown}
          on.input={show(value)}
        />
      </div>
      <p class="caption">
        if @shown == 0 {
          "Before any test"
        } else {
          "{@shown} of {@lines.size} · {@lines[@shown - 1].title}"
        }
      </p>
      <Diagram now={it.survey_after(@shown)} details={it.details}/>
    </div>
    <div class="stack">
      <NameCorrection id={id} it={it}/>
      <LogTable label="History" lines={@lines} current={@shown} on.pick={show(value)}/>
    </div>
  </div>
}
