@import "stet/look";

@palette { color: #0f6b5c; gray: warm }

:root {
  --font-heading: "Iowan Old Style", Charter, Georgia, "Liberation Serif", serif;
}
