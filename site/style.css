@import "stet/look";

@palette { color: #2f6b3a; gray: warm }

:root {
  --paper: #f6efdc;
  --sheet: #fffaf0;
  --rule: #dccfae;
  --ink: #3b3328;
  --faint: #6f6450;
  --green: #28553a;
  --pale-green: #e3efd0;
  --red: #b5362b;
  --pale-red: #fbe3d9;
  --blue: #2b6399;
  --pale-blue: #dfecf7;
  --gold: #f6c945;
  --lift: 0 1px 2px #3b33281a, 0 6px 18px #3b332812;
  --font-heading: "Iowan Old Style", "Palatino Linotype", Palatino, Georgia, "Liberation Serif", serif;
}

body { background: var(--paper); color: var(--ink); }
