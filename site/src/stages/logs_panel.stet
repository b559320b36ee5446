// Stage 1, where the two logs are pasted, dropped or opened.
import icons { Icon }
import uploads
import widgets/toasts
import ../analysis
import ../pipeline/logs { Flaws, TimeUnit }
import ../project { LogKind, Source }
import ../session
import ../warnings
import ../wording
import ./parts { Heading, PulsesPerTurnField, Warnings }

// A browser takes seconds to lay out a longer log in a field, so that one only shows its start.
const longest_editable = 200_000
const excerpt_size = 5000

pub view LogsPanel() {
  <div class="panel-top">
    <Heading title="Paste the two logs">
      "Their clocks needn't agree. Headings, tabs, semicolons and decimal commas are all fine, "
      "and nothing leaves this browser. For several microphones, give each a column, and name "
      "them in a heading."
    </Heading>
    if analysis.obstacle is none {
      <button class="primary" on.click={session.show(:curve)}>"See the curve"</button>
    }
  </div>
  <Warnings given={warnings.of_swapped_logs}>
    " "
    <button class="link" on.click={session.swap_logs()}>"Swap them"</button>
  </Warnings>
  <div class="log-pair">
    <LogBox
      kind={:noise}
      shape={@noise_shape}
      sample="0.00, 61.8"
      summary={@noise_summary}
      flaws={analysis.noise_log.flaws}
    />
    <LogBox
      kind={:pulses}
      shape="the time of one pulse"
      sample="0.0333"
      summary={@pulse_summary}
      flaws={analysis.pulse_log.flaws}
    />
  </div>
}

live noise_shape = {
  count = analysis.noise_log.microphones.size
  if count == 0 { "a time and a level in dB" } else { "a time and {count} levels in dB" }
}

live noise_summary =
  summarize(analysis.noise_log.rows.map(row => Int(row.time)), "sample", "samples")

live pulse_summary = {
  count = summarize(analysis.pulse_log.rows.map(time => Int(time)), "pulse", "pulses")
  if analysis.slowest_rpm is some(slowest) and analysis.fastest_rpm is some(fastest) {
    "{count}, from {slowest.with_commas()} to {fastest.with_commas()} rpm"
  } else {
    count
  }
}

fn summarize(times: [Int], one: Str, many: Str) -> Text {
  if times.is_empty() { return "No {many} yet" }
  "{times.size.with_noun(one, many)} over {wording.seconds(times[times.size - 1] - times[0])} s"
}

view LogBox(kind: LogKind, shape: Str, sample: Str, summary: Str, flaws: Flaws) {
  live source = session.project.source(kind)
  live is_long = @source.text.size > longest_editable
  live flaw_warnings = warnings.under_log(@source.text, flaws, shape)

  fn replace_text(text: Str) {
    session.replace_source(kind, Source { text, unit: @source.unit })
  }

  // Several lines are a new log, which mustn't be mixed into the old one.
  fn paste(event: TextEvent) {
    if not event.text.trim().has('\n') { return }
    event.prevent_default()

    // A spreadsheet copies a picture of its cells too, which the drop zone would take for a file.
    event.stop_propagation()
    replace_text(event.text)
  }

  action open(files: List<File>) {
    restart if running

    file = files.first() else return
    if await Files.read_bytes(file) is some(bytes) and not bytes.has(0) {
      replace_text(bytes.utf8_lossy().replace("\u{feff}", ""))
    } else {
      toasts.show(
        "{Files.name(file)} isn't plain text. Save it as CSV, and try again.",
        kind: :error,
      )
    }
  }

  <uploads.DropZone class="log-box log-{kind.name}" on.files={open(value)}>
    <header>
      <hgroup>
        <h3>{kind.title}</h3>
        <p>"Each line has {shape}."</p>
      </hgroup>
      <uploads.FileButton class="small" multiple={false} on.files={open(value)}>
        <Icon name={icons.folder_open}/>
        "Open {kind.title.lower_ascii()}"
      </uploads.FileButton>
      <button
        class="small ghost"
        aria-label="Clear {kind.title.lower_ascii()}"
        disabled={@source.text.is_empty()}
        on.click={replace_text("")}
      >
        "Clear"
      </button>
    </header>
    <textarea
      aria-label={kind.title}
      placeholder="Paste or drop it here, with lines like {sample}"
      spellcheck="false"
      wrap="off"
      readonly={@is_long}
      value={if @is_long { "{@source.text.first_bytes(excerpt_size)}…" } else { @source.text }}
      on.input={session.type_in(kind, Source { text: value, unit: @source.unit })}
      on.paste={paste(event)}
    ></textarea>
    <p class="summary">{summary}</p>
    if kind is :noise and not analysis.noise_log.microphones.is_empty() { <MicrophoneList/> }
    if @is_long {
      <p class="muted">
        "This log is too long to edit here, so only its start is shown. All of it is used."
      </p>
    }

    <Warnings given={@flaw_warnings}/>
    <div class="log-settings">
      <label>
        "Times are in"
        <select
          value={@source.unit}
          on.change={session.replace_source(kind, Source { text: @source.text, unit: value })}
        >
          for unit in TimeUnit.all {
            <option value={unit.name}>{unit.name}</option>
          }
        </select>
      </label>
      if kind is :pulses { <PulsesPerTurnField/> }
    </div>
  </uploads.DropZone>
}

view MicrophoneList() {
  <ul class="microphones" aria-label="Microphones">
    for i, microphone in analysis.noise_log.microphones key i {
      <li>
        <b>{microphone.name}</b>
        ": {microphone.missing.with_noun("cell", "cells")} empty or not a level"
      </li>
    }
  </ul>
}
