// These were constructed to have the same XXH64 hash, with the seed 0.
pub const colliding_names: List<Text> = ["00000000collides", "00116461rjY1adDw", "001487270bpWS96A"]

// In the disk's order with the seed 0. In blocks of 32 bytes, they take 248 bytes in 8 blocks.
pub const birds: List<(Text, Text)> = [
  ("owl", "hoots"),
  ("heron", "stands very still"),
  ("tern", "flies from pole to pole"),
  ("wren", ""),
  ("", "no name"),
  ("swan", "x".repeat(100)),
]
