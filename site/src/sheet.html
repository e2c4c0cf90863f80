<style>
  @page { margin: 15mm; }
  body { max-width: 180mm; margin: 1.5rem auto; padding: 0 1rem; font: 11pt/1.4 Georgia, "Times New Roman", serif; color: #111a2e; background: white; }
  h1 { margin: 0 0 0.5em; font-size: 18pt; font-style: italic; font-weight: normal; }
  h2 { margin: 1em 0 0.4em; font-size: 13pt; break-after: avoid; }
  figure { margin: 0; }
  img { display: block; width: 100%; max-width: 105mm; border: 1px solid #5d5648; }
  figcaption, .key { font-size: 9.5pt; color: #454b5a; }
  ol { display: grid; grid-template-columns: repeat(auto-fill, minmax(70mm, 1fr)); gap: 3mm 6mm; margin: 0; padding: 0; list-style: none; }
  li { display: flex; align-items: center; gap: 3mm; break-inside: avoid; }
  li p { margin: 0; }
  svg { flex: none; width: 24mm; height: 24mm; }
</style>
