// These were constructed to have the same XXH64 hash, with the seed 0.
pub const colliding_names: List<Text> = ["00000000collides", "00116461rjY1adDw", "001487270bpWS96A"]
