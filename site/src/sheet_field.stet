// Where a spreadsheet's rows are pasted, dropped or chosen. `children` says what they need.
import calls
import uploads

pub view SheetField(edit text: Text, example: Str, children: view()) {
  action open(file: File) {
    restart if running

    @text = await Files.read_text(file)
      else fail calls.invalid("Save that file as CSV UTF-8, and try again.")
  }

  <uploads.DropZone class="card stack" on.files={if value.first() is some(file) { open(file) }}>
    <label>
      "Rows, with their headings"
      <textarea
        class="code pasted"
        value={edit @text}
        placeholder={example}
        data-never-store=""
        spellcheck="false"
      ></textarea>
    </label>
    <p class="muted">"Paste cells from a spreadsheet, or drop a CSV file here. " children()</p>
    <uploads.FileButton
      accept=".csv,.tsv,.txt"
      multiple={false}
      on.files={if value.first() is some(file) { open(file) }}
    >
      "Choose a file"
    </uploads.FileButton>
  </uploads.DropZone>
}
