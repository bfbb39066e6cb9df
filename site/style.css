@import "stet/look";
@import "./styles/frame.css";
@import "./styles/panels.css";
@import "./styles/controls.css";
@import "./styles/seen.css";
@import "./styles/imagined.css";
@import "./styles/motion.css";
@import "./styles/reasons.css";
@import "./styles/ending.css";
@import "./styles/ways_out.css";
@import "./styles/welcome.css";
@import "./styles/help.css";
@import "./styles/learned.css";
@import "./styles/phones.css";

@palette { color: #33245a; gray: warm }

:root {
  --radius: 12px;
  --font-heading: "Iowan Old Style", "Palatino Linotype", Palatino, Georgia, "Liberation Serif", serif;

  --paper: #f6f0e2;
  --ink: #2a2140;
  --faint: #6a617c;
  --rule: #dcd2bb;

  /* A dog sees blues and yellows. */
  --butter: #fff6d6;
  --gold: #f2c14b;
  --navy: #263a5e;

  /* Her side has a color for each thing that she reasons from. */
  --plum: #271b40;
  --cream: #f8efe2;
  --memory: #b09af0;
  --senses: #6fe0c6;
  --behavior: #ff9884;
  --record: #f7cf62;
}
