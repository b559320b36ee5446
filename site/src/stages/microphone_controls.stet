// What the Curve stage adds for a log of several microphones.
import ../analysis
import ../selection { Showing }
import ../session

pub view MicrophoneControls() {
  // Ticks and Show never set or drop the clock offset, its check or a choice of runs.
  claim session.set_offset never called
    and session.check_offset never called
    and session.choose never called
    and session.forget_choices never called
    and session.adjust never called
    and session.set_source never called
    and session.replace_project never called

  live count = analysis.every_seat.size
  live selection = session.project.selection
  live choices: List<Showing> =
    [Showing.all, :cabin] + analysis.every_seat.map(seat => Showing.microphone(seat.column))

  <label>
    "Show"
    <select
      aria-label="Show"
      value={@choices.find(analysis.showing) else 0}
      on.change={session.show_curve(@choices[value])}
    >
      <option value="0">"All microphones"</option>
      <option value="1">"Cabin average"</option>
      for seat in analysis.seats { <option value={seat.column + 2}>{seat.name}</option> }
    </select>
  </label>
  <div class="microphone-switches" role="group" aria-labelledby="microphone-switches">
    <span id="microphone-switches">"Microphones"</span>
    for seat in analysis.every_seat {
      <label>
        <input
          type="checkbox"
          checked={@selection.is_ticked(seat.column)}
          disabled={
            not @selection.can_untick(seat.column, @count) and @selection.is_ticked(seat.column)
          }
          on.change={session.tick_microphone(seat.column, checked, @count)}
        />
        <span>{seat.name}</span>
      </label>
    }
  </div>
}
