// Where the readings come from: another made-up winter, or a file.
import browser
import icons { Icon }
import uploads
import widgets/toasts
import ../dashboard
import ../rules/readings_file

pub view SourceButtons() {
  <div class="row">
    <span id="source" class="muted">
      match dashboard.source {
        :made_up(seed) => "Made-up winter no. {seed}"
        :file(name) => "{name}"
      }
    </span>
    <button class="ghost" on.click={dashboard.make_up_another()}>
      <Icon name={icons.dices}/>"Make up another"
    </button>
    <uploads.FileButton
      class="ghost"
      accept=".csv,text/csv"
      multiple={false}
      on.files={for file in value { open(file) }}
    >
      <Icon name={icons.folder_open}/>"Open CSV"
    </uploads.FileButton>
    <button class="ghost" on.click={download()}><Icon name={icons.download}/>"Save CSV"</button>
  </div>
}

action open(file: File) {
  queue if running

  name = Files.name(file)
  text = await Files.read_text(file) else return refuse(name, "It isn't UTF-8 text.")
  readings = readings_file.read(text) catch e { return refuse(name, e.reason) }
  dashboard.open_file(name, readings)
}

fn refuse(name: Str, reason: Str) {
  toasts.show("{name} wasn't opened. {reason}", kind: :error, duration: 15s)
}

fn download() {
  Files.download(File([readings_file.write(dashboard.survey.readings)], "readings.csv"))
}
