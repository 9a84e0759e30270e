@import "stet/look";

/* Black ink on warm paper, with the cinnabar of an editor's seal. */
@palette { color: #b23a26; gray: warm; buttons: ink }

:root {
  --radius: 6px;
  --font-han: "Noto Serif TC", "Noto Serif CJK TC", "Source Han Serif TC", "Songti TC", PMingLiU, PMingLiU-ExtB, serif;
  --font-heading: "Iowan Old Style", "Palatino Linotype", "Times New Roman", var(--font-han);
  --font-phonetic: "Charis SIL", "Doulos SIL", "Gentium Plus", "Times New Roman", var(--font-han);
  --background: light-dark(#fdfbf6, #171513);
}

h1 { font-size: 2.1rem }
h2 { font-family: var(--font-heading); font-size: 1.5rem }
.brand { font-family: var(--font-heading); font-size: 1.15rem }
.seal { width: 1.4rem; height: 1.4rem; fill: var(--primary-text) }

.eyebrow { color: var(--muted-foreground); font: 600 0.8rem var(--font-sans); letter-spacing: 0.03em }
.prose { max-width: 70ch; white-space: pre-line; overflow-wrap: anywhere }
.headword { display: flex; align-items: center; gap: 0.85rem; color: inherit; text-decoration: none }
td .headword, td .prose { margin-block: 0.3rem }
.alert { max-width: none }
.entry { --gap: 0.75rem; margin-top: 1rem; break-inside: avoid }
.entry :is(h2, article) { margin: 0 }
.masthead { display: flex; flex-wrap: wrap; align-items: center; gap: 1rem 1.5rem }
.masthead hgroup { flex: 1 1 12rem; min-width: 0 }

@media print { .screen-only { display: none } }

.sign-in { width: 100%; max-width: 24rem; margin-inline: auto }
.signed-out { visibility: hidden }
.sign-in-again { width: 26rem; border: 0; background: none; box-shadow: none }
.sign-in-again[open] { display: grid; gap: 1rem }
.sign-in-again > .row { order: -1 }
.sign-in-again::backdrop { background: var(--background) }
