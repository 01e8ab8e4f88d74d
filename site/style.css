@import "stet/look";

@palette { color: #b4491c; gray: warm }

#map { display: block; width: 100%; aspect-ratio: 1000 / 640; }
