// Takes lines from a spreadsheet. The server names any bad ones here, a line for each.
pub view PasteField(label: Str, columns: Str) {
  <div class="paste">
    <label>
      {label}
      <textarea
        name="pasted"
        rows="8"
        lang="zh-Hant-TW"
        required
        autocapitalize="off"
        spellcheck="false"
      ></textarea>
    </label>
    <small class="muted">
      "Copy these columns from a spreadsheet, with no headings: {columns}. Nothing is trimmed, and a cell can't hold a line break."
    </small>
  </div>
}
