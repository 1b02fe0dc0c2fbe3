// How a glaze looks once it's fired, so that people can tell recipes apart at a glance.
pub table Color | css: Literal {
  clear         | "#dfe3dc"
  white         | "#f7f4ec"
  oatmeal       | "#d9c7a3"
  honey         | "#d29a35"
  rust          | "#a9522c"
  oxblood       | "#7d1f26"
  brown         | "#4a2c1b"
  black         | "#26262b"
  celadon       | "#9dbfa5"
  moss          | "#58733f"
  turquoise     | "#37a3a5"
  cobalt        | "#27478f"
}
