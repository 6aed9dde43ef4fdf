@import "stet/look";

@palette { color: #1d5fbf; gray: cool }

/* The drawing is ink on paper by day, and a blueprint by night. */
:root {
  --paper: light-dark(#fffefb, #10233d);
  --ink: light-dark(#1f2a3a, #dce8f8);
}
