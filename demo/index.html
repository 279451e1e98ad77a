<!doctype html>
<html lang="en">
<meta charset="utf-8">
<title>themesheet demo</title>
<link rel="stylesheet" href="theme.css">
<style>
  body { font-family: system-ui, sans-serif; max-width: 40rem; margin: 2rem auto; }
  section {
    background: var(--card-background);
    color: var(--card-text);
    border: 2px solid var(--card-border);
    padding: var(--card-padding);
    margin-top: var(--space);
  }
</style>

<section>Base
  <section data-theme="dark">Dark
    <section data-theme="high-contrast">High contrast inside dark</section>
    <section data-theme="compact">Compact inside dark</section>
  </section>
  <section data-theme="high-contrast">High contrast
    <section data-theme="dark">Dark inside high contrast</section>
  </section>
  <section data-theme="dark compact high-contrast">All three on one element</section>
</section>
</html>
