// A character in a ruled square, as in a copybook. The language picks Taiwan's forms of it.
pub view Glyph(text: Str, is_large: Bool = false) {
  <span class="hanzi" class.large={is_large} lang="zh-Hant-TW">{text}</span>
}
