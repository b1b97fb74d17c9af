import icons { Icon }
import ../export { file_name, peaks_csv, record_csv }
import ../session

pub view Downloads() {
  <button
    on.click={save("ground motion", record_csv(session.record, session.ground, session.analysis))}
  >
    <Icon name={icons.download}/>"Export record"
  </button>
  <button on.click={save("peaks", peaks_csv(session.record, session.ground, session.analysis))}>
    <Icon name={icons.download}/>"Export peaks"
  </button>
}

fn save(contents: Str, text: Str) {
  Files.download(Files.from_bytes(file_name(session.record, contents), "text/csv", text))
}
